// Puts the findings into words.
import unicode
import ./band { Reason }
import ./logbook { EntryId, GaugeId, Logbook }
import ./periods { RangedPeriod }
import ./ranges { Range }

fn range_text(log: Logbook, gauge: GaugeId, range: Range) -> Text {
  if gauge.extent is some(extent) and range != ranges.whole_scale {
    "{range} {extent.unit}"
  } else {
    "its whole range"
  }
}

fn boundary_text(log: Logbook, id: EntryId) -> Text { "{id.when} {id.event.word}" }

fn reason_text(log: Logbook, reason: Reason) -> Text {
  entry = log.entries[reason.entry]
  what = match reason.reference {
    some(reference) => "calibrated against {reference.name}"
    none => origin_text(log, reason.entry)
  }

  "{what} (line {entry.line})"
}

fn origin_text(log: Logbook, origin: EntryId) -> Str {
  match origin.event {
    :failed => "failed its check"
    :dropped => "was dropped"
    :adjusted => "was adjusted with no check first"
    :passed | :used => panic("a pass or a use raises no doubt")
  }
}

// Returns a heading, and then a row for each period.
fn period_rows(log: Logbook, items: [RangedPeriod]) -> List<List<Text>> {
  var table_rows: List<List<Text>> = [["gauge", "range", "from", "until", "standing", "why"]]
  for item in items {
    period = item.period
    (standing, why) = match period.standing {
      :confirmed => ("confirmed", "")
      :unconfirmed => ("unconfirmed", "")
      :doubtful(verdict, reason) => (verdict.name, reason_text(log, reason))
    }

    table_rows.push([
      period.gauge.name,
      range_text(log, period.gauge, item.range),
      period.start.map(id => boundary_text(log, id)) else "before the log",
      period.end.map(id => boundary_text(log, id)) else "still open",
      standing,
      why,
    ])
  }

  table_rows
}

pub fn periods_text(log: Logbook, items: [RangedPeriod]) -> Text {
  unicode.format_table(period_rows(log, items), [])
}
