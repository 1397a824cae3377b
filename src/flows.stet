// Carries causes of unknown size down every chain at once, within one band. That takes about as
// long for thousands of them as a spread does for one.
part proofs/flows

import ./band as bands { Band, Doubt, Place }
import ./logbook { GaugeId, Logbook }
import ./timeline { Role }
import ./weighing { Tally, Term }
import ./when { When }

// The causes that reach each period of some gauges.
pub type ByPeriod = Map<GaugeId, List<Tally>>

pub spec fn covers(tallies: ByPeriod, gauge: GaugeId, period: Size, term: Term) -> Bool {
  tallies.get(gauge) is some(list) and list.get(period) is some(tally) and tally.covers(term)
}

pub spec fn reaches(
  own: ByPeriod,
  inherited: ByPeriod,
  gauge: GaugeId,
  period: Size,
  term: Term,
) -> Bool {
  covers(own, gauge, period, term) or covers(inherited, gauge, period, term)
}

pub spec fn names(tallies: ByPeriod, gauge: GaugeId, period: Size, term: Term) -> Bool {
  tallies.get(gauge) is some(list) and list.get(period) is some(tally) and tally.names(term)
}

// What reaches the start of a path reaches its end, however long it is.
pub spec fn follows_paths(log: Logbook, band: Band, own: ByPeriod, inherited: ByPeriod) -> Bool {
  every path: List<Doubt> {
    every term: Term {
      if band.is_path(log, path) and covers(own, path[0].gauge, path[0].period, term) {
        reaches(own, inherited, path[path.size - 1].gauge, path[path.size - 1].period, term)
      }
    }
  }
}

// Gives each period the causes that set out from an earlier step, with no good pass since.
pub fn forward(roles: [Role], starts: Map<Size, Tally>) -> List<Tally> {
  claim result.size == roles.size + 1
  claim every step, start in starts {
    every period in step + 1..=roles.size {
      if every at in step + 1..period { roles[at] != :good_pass } { result[period].includes(start) }
    }
  }

  claim every period, tally in result {
    every term: Term {
      if tally.names(term) {
        any step in 0..period {
          starts.get(step) is some(start)
            and start.names(term)
            and every at in step + 1..period { roles[at] != :good_pass }
        }
      }
    }
  }

  var tallies: List<Tally> = [Tally.new()]
  for step, role in roles {
    var next = if role == :good_pass { Tally.new() } else { tallies[step] }
    if starts.get(step) is some(start) { _ = next.add_all(start) }
    tallies.push(next)
  }

  tallies
}

// Returns the causes that may reach work that was done with the gauge at this time.
pub fn at_time(tallies: ByPeriod, log: Logbook, band: Band, gauge: GaugeId, when: When) -> Tally {
  proved require band.is_from(log)
  claim every period: Size {
    every term: Term {
      if band.may_fall_in(log, when, gauge, period) and covers(tallies, gauge, period, term) {
        result.covers(term)
      }
    }
  }

  claim every term: Term {
    if result.names(term) {
      any period: Size {
        band.may_fall_in(log, when, gauge, period) and names(tallies, gauge, period, term)
      }
    }
  }

  var found = Tally.new()
  list = tallies.get(gauge) else return found
  (first, last) = band.histories[gauge].periods_at(log, when)
  for period in first..=last { _ = found.add_all(list[period]) }
  found
}

// Given the gauges' own causes, returns those that calibrations bring. It has every gauge that
// either kind reaches.
pub fn inherited(log: Logbook, band: Band, own: ByPeriod) -> ByPeriod {
  proved require band.is_from(log)
  claim every gauge, _ in own { result.has(gauge) }
  claim follows_paths(log, band, own, result)

  var found = ByPeriod(), taken = SideTable<GaugeId, Map<Size, Tally>>.filled(log.gauges, Map())
  var waiting = Deque<GaugeId>(), is_waiting = SideTable<GaugeId, Bool>.filled(log.gauges, false)
  for gauge, _ in own {
    invariant bands.is_queued(is_waiting.items, waiting.items())
    invariant every done, _ in own { _rest.has(done) or is_waiting.items.get(Int(done)) == true }

    is_waiting[gauge] = true
    waiting.push_back(gauge)
  }

  while waiting.pop_front() is some(reference) {
    invariant bands.is_queued(is_waiting.items, waiting.items())
    invariant is_up_to_date(band, own, found, taken.items, is_waiting.items)
    invariant every gauge: GaugeId {
      every place: Place {
        not found.has(gauge) or has_passed_on(log, band, own, found, taken.items, gauge, place)
      }
    }

    is_waiting[reference] = false
    found[reference] = forward(band.histories[reference].roles, taken[reference])
    for at, place in band.calibrations[reference] {
      invariant is_up_to_date(band, own, found, taken.items, is_waiting.items)
      invariant every gauge: GaugeId {
        every other: Place {
          gauge == reference
            or not found.has(gauge)
            or has_passed_on(log, band, own, found, taken.items, gauge, other)
        }
      }

      invariant every done in band.calibrations[reference][..at] {
        has_passed_on(log, band, own, found, taken.items, reference, done)
      }

      when = band.entry_at(place).when
      var passed_on = at_time(own, log, band, reference, when)
      _ = passed_on.add_all(at_time(found, log, band, reference, when))
      if passed_on.is_empty() { continue }

      edit start = taken[place.gauge].get_or_insert(place.step, Tally.new())
      if start.add_all(passed_on) and not replace(edit is_waiting[place.gauge], true) {
        waiting.push_back(place.gauge)
      }
    }
  }

  prove is_closed(log, band, own, found, taken.items)
  prove every path: List<Doubt> {
    every term: Term {
      if band.is_path(log, path) and covers(own, path[0].gauge, path[0].period, term) {
        reaches(own, found, path[path.size - 1].gauge, path[path.size - 1].period, term)
      }
    }
  } by {
    reaches_the_end(log, band, own, found, taken.items, path, term)
  }

  found
}
