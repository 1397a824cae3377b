// Draws the periods around these steps, with ? for each one that's in doubt.
fn drawn(steps: [Step]) -> Text {
  causes(steps).map(cause => if cause is none { "." } else { "?" }).join("")
}

fn doubt(roles: [Role]) -> Text { drawn(roles.map(role => Step { role })) }

test "a failure casts doubt from the last good check to the next" {
  expect doubt([:good_pass, :good_pass, :failure, :adjustment, :good_pass]) == "..???."
  expect doubt([:good_pass, :unproven_pass, :failure, :unproven_pass]) == ".????"
  expect doubt([:failure]) == "??" and doubt([]) == "."
}

test "a drop doesn't shorten the doubt before a failure" {
  expect doubt([:good_pass, :drop, :failure]) == ".???"
}

test "a drop is cleared by a good pass, unless the gauge was adjusted first" {
  expect doubt([:good_pass, :drop]) == "..?"
  expect doubt([:good_pass, :drop, :good_pass]) == "...."
  expect doubt([:good_pass, :drop, :unproven_pass]) == "..??"
  expect doubt([:good_pass, :drop, :adjustment, :good_pass]) == "..??."
}

test "an adjustment casts doubt on earlier work only if no check came first" {
  expect doubt([:good_pass, :blind_adjustment, :good_pass]) == ".?.."
  expect doubt([:good_pass, :good_pass, :adjustment, :good_pass]) == "....."
  expect doubt([:good_pass, :blind_adjustment, :failure]) == ".???"
  expect doubt([:good_pass, :good_pass, :adjustment, :failure]) == "...??"
}

test "inherited doubt runs from the calibration to the next good check" {
  good = Step { role: :good_pass }
  steps = [good, Step { role: :unproven_pass, has_inherited: true }, good]
  expect drawn(steps) == "..?." and causes(steps)[2] == Cause { step: 1, is_inherited: true }
}

test "a step that isn't followed casts no doubt" {
  expect drawn([Step { role: each(Role.all), is_followed: false }]) == ".."
}

test "a pass confirms the periods back to a failure or an adjustment" {
  roles: List<Role> = [:blind_adjustment, :drop, :good_pass]
  expect confirmed_periods(roles.map(role => Step { role })) == [false, true, true, false]
}
