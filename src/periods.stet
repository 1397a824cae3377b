// Rebuilds each gauge's service periods, and joins those that are the same in adjacent bands.
import ./band { Band, Reason, Spread }
import ./groups { groups_of }
import ./logbook { EntryId, GaugeId, Logbook }
import ./ranges { Range }
import ./timeline { Step }
import ./verdicts { Verdict }

pub type Standing =
  | confirmed    // a good check followed it
  | unconfirmed  // none has, but nothing casts doubt on it
  | doubtful(Verdict, Reason)

// A period with no start goes back to before the log, and one with no end is still open.
pub data Period { gauge: GaugeId, start: EntryId?, end: EntryId?, standing: Standing }

pub data RangedPeriod { period: Period, range: Range }

// Collects periods from one band after another.
pub type Collector { ranges: Map<Period, List<Range>> }

pub fn Collector.new() -> Collector { Collector { ranges: Map() } }

fn Collector.add(edit self, log: Logbook, period: Period, band: Range) {
  range = band.shared_with(log.gauges[period.gauge].scale())
    else panic("a band has only the gauges that reach into it")
  ranges.append(edit @ranges.get_or_insert(period, []), range)
}

// Returns the periods by gauge, then by time, and then from the lowest range.
pub fn Collector.finish(self, log: Logbook) -> List<RangedPeriod> {
  var found = List<RangedPeriod>()
  for period, list in @ranges {
    for range in list { found.push(RangedPeriod { period, range }) }
  }

  found.sort_by(
    item => (
      log.gauges[item.period.gauge].name[..],
      item.period.start.map(id => log.place_in_time(id)) else (Int.min_value(), 0),
      item.range.low,
    )
  )
  found
}

fn periods_of(band: Band, spreads: [(Verdict, Spread)], gauge: GaugeId) -> List<Period> {
  history = band.histories[gauge]
  confirmed = timeline.confirmed_periods(history.roles.map(role => Step { role }))
  List.filled_by(confirmed.size, at => {
    doubt = first_doubt(band, spreads, gauge, at)
    Period {
      gauge,
      start: history.entries.get(at - 1),
      end: history.entries.get(at),
      standing: doubt else if confirmed[at] { :confirmed } else { :unconfirmed },
    }
  })
}

fn first_doubt(
  band: Band,
  spreads: [(Verdict, Spread)],
  gauge: GaugeId,
  period: Size,
) -> Standing? {
  for (verdict, spread) in spreads {
    doubt = spread.doubt_in(gauge, period) else continue
    return :doubtful(verdict, spread.reason(band, doubt))
  }

  none
}

// Adds only the doubtful periods, and joins those in a row that have the same reason.
pub fn Collector.add_doubts(edit self, log: Logbook, band: Band, spreads: [(Verdict, Spread)]) {
  for gauge in band.judged {
    if not spreads.any(((_, spread)) => spread.reaches(gauge)) { continue }
    for run in periods_of(band, spreads, gauge).chunks_by(period => period.standing) {
      if run[0].standing is :doubtful(_, _) {
        @add(log, Period { ..run[0], end: run[run.size - 1].end }, band.range)
      }
    }
  }
}

// Returns every service period of every gauge.
pub fn all_periods(log: Logbook) -> List<RangedPeriod> {
  proved require log.is_in_order()

  var collector = Collector.new()
  for group in groups_of(log) {
    for range in group.bands {
      band = group.band(log, range)
      spreads = verdicts.spreads(log, band)
      for gauge in band.judged {
        for period in periods_of(band, spreads, gauge) { collector.add(log, period, range) }
      }
    }
  }

  collector.finish(log)
}
