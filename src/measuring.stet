// Which of a gauge's causes a later check has measured, for weighing. This rests on the rules of
// doubt in timeline.stet, and has two of its own: one for drops, and one for adjustments.
import ./timeline { Cause, Role, Step, can_reach }

// The gauge fails after the drop at this step, with no adjustment in between. That check measured
// the damage.
pub spec fn is_measured_drop(roles: [Role], step: Size) -> Bool {
  any failure in step + 1..roles.size {
    roles[failure] == :failure
      and every at in step..failure { roles[at] is not :adjustment | :blind_adjustment }
  }
}

// The step is a cause to be weighed.
pub spec fn is_counted(roles: [Role], step: Size) -> Bool {
  roles.get(step) is some(role)
    and (role is :failure | :blind_adjustment
      or (role == :drop and not is_measured_drop(roles, step)))
}

fn fails_before_any_adjustment(roles: [Role], drop: Size) -> Bool {
  proved require roles.get(drop) == :drop
  claim result == is_measured_drop(roles, drop)

  roles[drop..].first_where(role => role is :failure | :adjustment | :blind_adjustment) == :failure
}

// Returns the drops that cast doubt, and that no failed check measured.
pub fn counted_drops(roles: [Role]) -> List<Size> {
  claim every step: Size {
    result.has(step)
      == (roles.get(step) == :drop
        and is_counted(roles, step)
        and can_reach(roles, Cause { step, is_inherited: false }, step + 1))
  }

  steps = roles.map(role => Step { role })
  proof timeline.causes_by_role(steps, roles)
  confirmed = timeline.confirmed_periods(steps)
  var drops = List<Size>()
  for step, role in roles {
    if role == :drop and not confirmed[step + 1] and not fails_before_any_adjustment(roles, step) {
      drops.push(step)
    }
  }

  drops
}

// The step is an adjustment, and another comes before any later good pass or failure.
pub spec fn is_unmeasured_adjustment(roles: [Role], step: Int) -> Bool {
  roles.get(step) is some(:adjustment | :blind_adjustment) and every check in step + 1..roles.size {
    if roles[check] is :good_pass | :failure {
      any at in step + 1..check { roles[at] is :adjustment | :blind_adjustment }
    }
  }
}

// The step is a cause that reaches this period, and that no check has measured for it.
pub spec fn is_unknown_in(roles: [Role], step: Size, period: Size) -> Bool {
  can_reach(roles, Cause { step, is_inherited: false }, period)
    and is_counted(roles, step)
    and (roles[step] != :failure
      or any at in step + 1..period { is_unmeasured_adjustment(roles, at) })
}

// Says whether the step is an adjustment whose effect no check measured.
pub fn adjusts_unmeasured(roles: [Role], step: Size) -> Bool {
  claim result == is_unmeasured_adjustment(roles, step)

  if roles[step] is not :adjustment | :blind_adjustment { return false }
  next = roles[step + 1..].first_where(role => {
    role is :good_pass | :failure | :adjustment | :blind_adjustment
  })

  next is not some(:good_pass | :failure)
}

// A failure reaches whatever a calibration at an adjustment would, if no good pass lies between.
pub proof fn lasts_past_an_adjustment(
  roles: [Role],
  failure: Size,
  adjustment: Size,
  period: Size,
) {
  require roles.get(failure) == :failure,
    failure < adjustment,
    is_unmeasured_adjustment(roles, adjustment)
  require every at in failure + 1..adjustment { roles[at] != :good_pass }
  require can_reach(roles, Cause { step: adjustment, is_inherited: true }, period)
  claim is_unknown_in(roles, failure, period)
}
