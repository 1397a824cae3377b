import random
import time
import ./samples { log_of }

// Returns the number of steps in all the histories that a run builds.
fn steps_built(log: Logbook) -> Int {
  groups_of(log).sum(group => group.bands.sum(values => {
    group.band(log, values).histories.items.sum(history => history.entries.size)
  }))
}

test "a long history isn't rebuilt for the sizes of gauges that it doesn't rest on" (seed: u64) {
  var rng = random.new(seed)
  var rows: List<Text> = ["2025-01-01,BLOCKS,pass,0..100 mm,,"]
  for gauge in 0..4 {
    against = ["", "BLOCKS", "M{gauge + 1}"][rng.below(3)]
    for day in 0..100 {
      date = time.Date.from_day_number(20_000 + day)
      rows.push("{date},M{gauge},pass,0..{100 - rng.below(2)} mm,{against},")
    }
  }

  // A few of the pins rest on a micrometer, whose history is then needed at their sizes.
  for pin in 0..60 {
    against = if pin < 2 { "M{rng.below(4)}" } else { ["", "BLOCKS"][rng.below(2)] }
    values = if pin < 2 or rng.below(2) == 0 { "{pin}" } else { "{pin}..{pin}.5" }
    rows.push("2026-01-01,P{pin},{["pass", "fail", "adjust"][rng.below(3)]},{values} mm,{against},")
  }

  expect steps_built(log_of(rows.join("\n"))) <= 10 * rows.size
}
