// Finds the failures and disturbances that reach each use, in two passes over the bands.
//
// 1. unknowns.stet carries every disturbance to its uses. It also finds the uses at which a failure
//    is unknown, because they may follow an unmeasured adjustment.
// 2. failures.stet follows each failure by itself, and gives it its size at all the other uses.
//
// The first has to finish, in every band, before the second begins. A failure that's unknown at any
// of a use's values is unknown at all of them. And a size can't be taken back once it's in a tally,
// since it may have displaced a smaller failure of the same gauge, which would then be lost.
part unknowns, failures, proofs/causes, proofs/unknowns, proofs/failures

import ./band as bands { Band, Chain, Doubt, Spread }
import ./chains
import ./flows { ByPeriod }
import ./groups { Group, groups_of }
import ./history as histories { History }
import ./logbook { EntryId, GaugeId, Logbook }
import ./measuring
import ./ranges { Edge }
import ./timeline { Cause, Role }
import ./weighing { Tally, Term }

// A cause, and its chain to a use.
pub data Lead { term: Term, chain: Chain }

// The causes that count at one use. Only the first of each kind can be cited, so it alone keeps its
// chain.
pub data Reach { tally: Tally, first_failure: Lead? = none, first_disturbance: Lead? = none }

pub type Reaches = Map<EntryId, Reach>

// The term is for this cause, and any size that it has is that failure's error.
pub spec fn is_term_for(log: Logbook, cause: EntryId, term: Term) -> Bool {
  log.entries.get(Int(cause)) is some(row)
    and term.origin == cause
    and term.gauge == row.gauge
    and (term.size is none or (row.event == :failed and term.size == log.errors.get(cause)))
}

pub spec fn covers(reaches: Reaches, use: EntryId, term: Term) -> Bool {
  reaches.get(use) is some(reach) and reach.tally.covers(term)
}

// A cause and a use, at one value.
pub data Link { cause: EntryId, use: EntryId, value: Edge }

// Real rows lead from the chain's cause to the use.
pub spec fn is_chain_to(log: Logbook, chain: Chain, use: EntryId) -> Bool {
  any value: Edge {
    chains.is_chain(log, [chain.origin] + chain.calibrations + [use], value)
  }
}

pub spec fn have_real_chains(log: Logbook, reaches: Reaches) -> Bool {
  every use, reach in reaches {
    (reach.first_failure is not some(lead) or is_chain_to(log, lead.chain, use))
      and (reach.first_disturbance is not some(lead) or is_chain_to(log, lead.chain, use))
  }
}

// Returns what reaches each use that's in doubt.
pub fn by_use(log: Logbook) -> Reaches {
  proved require log.is_in_order()
  claim have_real_chains(log, result)

  // No cause is missed, however long its chain.
  claim every link: Link {
    if chains.counts_at(log, link.cause, link.use, link.value) {
      any term: Term {
        is_term_for(log, link.cause, term) and covers(result, link.use, term)
      }
    }
  }

  // A cause has no size at a use for which nothing has measured it.
  claim every link: Link {
    if chains.is_unknown_at(log, link.cause, link.use, link.value) {
      any term: Term {
        is_term_for(log, link.cause, term) and term.size is none and covers(result, link.use, term)
      }
    }
  }

  groups = groups_of(log)
  var reaches = unknowns_by_use(log, groups)
  prove every link: Link { not misses_unknown(reaches, log, link) }
  add_failures(edit reaches, log, groups)
  reaches
}
