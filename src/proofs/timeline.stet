// The lemmas by which other modules use timeline.stet's rules.
part of timeline

// Restates the claim of `causes` for a caller that knows the roles.
pub proof fn causes_by_role(steps: [Step], roles: [Role]) {
  require steps.size == roles.size, every at, step in steps { step.role == roles[at] }
  claim every period in 0..=steps.size {
    every cause: Cause {
      reaches(steps, cause, period) == (can_reach(roles, cause, period) and applies(steps, cause))
    }
  }
}

// The second history is the first, with some of its unproven passes counted as good.
pub spec fn trusts_more(was: [Role], now: [Role]) -> Bool {
  now.size == was.size and every at, role in now {
    role == was[at] or (was[at] == :unproven_pass and role == :good_pass)
  }
}

pub proof fn trust_adds_no_doubt(was: [Role], now: [Role], cause: Cause, period: Size) {
  require trusts_more(was, now), can_reach(now, cause, period)
  claim can_reach(was, cause, period)

  earlier = was.map(role => Step { role, has_inherited: true })
  later = now.map(role => Step { role, has_inherited: true })
  prove every at in 0..=was.size {
    if is_confirmed(earlier, at) { is_confirmed(later, at) }
  }
}

// A doubt lasts while no good pass follows its cause.
pub proof fn reaches_later_periods(roles: [Role], cause: Cause, period: Size) {
  require cause.step < period <= roles.size
  require every at in cause.step + 1..period { roles[at] != :good_pass }
  require cause.is_inherited
    or roles[cause.step] == :failure
    or (roles[cause.step] == :drop and has_no_answer(roles, cause.step + 1))
  claim can_reach(roles, cause, period)
}

// From this step on, a failure or an adjustment comes before any good pass.
pub spec fn has_no_answer(roles: [Role], from: Size) -> Bool {
  every pass in from..roles.size {
    if roles[pass] == :good_pass {
      any at in from..pass { roles[at] is :failure | :adjustment | :blind_adjustment }
    }
  }
}
