// The rules of doubt for one gauge, within one band of its scale.
//
// A gauge's history is a list of steps, and its service periods are the gaps around them: period i
// ends at step i, and the last period is still open. So there's one more period than steps.
part proofs/timeline

pub type Role =
  | good_pass
  | unproven_pass      // one against a reference that can't be shown to have been free of doubt
  | contradicted_pass  // one that may be part of the same check as a failure
  | failure
  | drop
  | adjustment        // one that came straight after a check
  | blind_adjustment  // one that didn't, so nobody knows how the gauge read before it

pub data Step {
  role: Role,
  is_followed: Bool = true,     // whether any doubt that the step itself raises is being traced
  has_inherited: Bool = false,  // whether it was made against a reference that was in doubt
}

// The step that puts a period in doubt.
pub data Cause { step: Size, is_inherited: Bool }

pub fn Role.raises_doubt(self) -> Bool { self is :failure | :drop | :blind_adjustment }

// Returns true if what's found after this step says nothing about the work before it.
pub fn Role.shields_earlier_work(self) -> Bool { self is :good_pass | :adjustment }

// The next four functions state the rules, for the claims. They share no code with what they check.

spec fn is_confirmed(steps: [Step], period: Int) -> Bool {
  if not 0 <= period < steps.size { return false }
  role = steps[period].role
  if role is :failure | :adjustment | :blind_adjustment { return false }
  role == :good_pass or is_confirmed(steps, period + 1)
}

// A failure or a blind adjustment reaches back to the last good check, or checked adjustment.
spec fn reaches_back(steps: [Step], from: Int, period: Int) -> Bool {
  0 <= period <= from < steps.size
    and steps[from].is_followed
    and steps[from].role is :failure | :blind_adjustment
    and every at in period..from { steps[at].role is not :good_pass | :adjustment }
}

// A failure, a drop that no pass answers and an inherited doubt last until the next good check.
spec fn reaches_forward(steps: [Step], cause: Cause, period: Int) -> Bool {
  from = cause.step
  if not from < period <= steps.size { return false }
  step = steps[from]
  is_raised = step.role == :failure or (step.role == :drop and not is_confirmed(steps, from + 1))
  (if cause.is_inherited { step.has_inherited } else { step.is_followed and is_raised })
    and every at in from + 1..period { steps[at].role != :good_pass }
}

spec fn reaches(steps: [Step], cause: Cause, period: Int) -> Bool {
  reaches_forward(steps, cause, period)
    or (not cause.is_inherited and reaches_back(steps, cause.step, period))
}

// Says whether a cause reaches a period once it applies: once its step is followed, or has
// inherited a doubt. That depends only on the roles.
pub spec fn can_reach(roles: [Role], cause: Cause, period: Int) -> Bool {
  claim if result { cause.step < roles.size and 0 <= period <= roles.size }
  claim if result and not cause.is_inherited { roles[cause.step].raises_doubt() }
  claim if result and period <= cause.step { not cause.is_inherited and roles[cause.step] != :drop }

  reaches(roles.map(role => Step { role, has_inherited: true }), cause, period)
}

pub spec fn applies(steps: [Step], cause: Cause) -> Bool {
  steps.get(cause.step) is some(step)
    and if cause.is_inherited { step.has_inherited } else { step.is_followed }
}

// Says, for each period, whether a good pass follows it with no failure or adjustment on the way.
pub fn confirmed_periods(steps: [Step]) -> List<Bool> {
  claim result.size == steps.size + 1
  claim every period in 0..=steps.size { result[period] == is_confirmed(steps, period) }

  var confirmed = List.filled(steps.size + 1, false)
  for at in reverse 0..steps.size {
    confirmed[at] = match steps[at].role {
      :good_pass => true
      :unproven_pass | :contradicted_pass | :drop => confirmed[at + 1]
      :failure | :adjustment | :blind_adjustment => false
    }
  }

  confirmed
}

spec fn is_later_cause(steps: [Step], period: Int, found: Cause?) -> Bool {
  match found {
    some(cause) => not cause.is_inherited and reaches_back(steps, cause.step, period)
    none => every from in 0..steps.size { not reaches_back(steps, from, period) }
  }
}

// Gives each period the nearest later failure or blind adjustment that reaches back to it.
fn later_causes(steps: [Step]) -> List<Cause?> {
  claim result.size == steps.size + 1
  claim every period in 0..=steps.size { is_later_cause(steps, period, result[period]) }

  var causes = List<Cause?>.filled(steps.size + 1, none)
  for at in reverse 0..steps.size {
    invariant every period in 0..at { causes[period] is none }

    step = steps[at]
    if step.is_followed and step.role is :failure | :blind_adjustment {
      causes[at] = Cause { step: at, is_inherited: false }
    } else if not step.role.shields_earlier_work() {
      causes[at] = causes[at + 1]
    }
  }

  causes
}

spec fn is_earlier_cause(steps: [Step], period: Int, found: Cause?) -> Bool {
  match found {
    some(cause) => reaches_forward(steps, cause, period)
    none => every cause: Cause { not reaches_forward(steps, cause, period) }
  }
}

// Gives each period the latest earlier step whose doubt no good pass has ended.
fn earlier_causes(steps: [Step]) -> List<Cause?> {
  claim result.size == steps.size + 1
  claim every period in 0..=steps.size { is_earlier_cause(steps, period, result[period]) }

  confirmed = confirmed_periods(steps)
  var causes = List<Cause?>.filled(steps.size + 1, none)
  for at, step in steps {
    is_unanswered_drop = step.role == :drop and not confirmed[at + 1]
    if step.is_followed and (step.role == :failure or is_unanswered_drop) {
      causes[at + 1] = Cause { step: at, is_inherited: false }
    } else if step.has_inherited {
      causes[at + 1] = Cause { step: at, is_inherited: true }
    } else if step.role != :good_pass {
      causes[at + 1] = causes[at]
    }
  }

  causes
}

// Returns the cause of doubt for each period that has one.
pub fn causes(steps: [Step]) -> List<Cause?> {
  claim result.size == steps.size + 1

  // A period is in doubt exactly when some cause reaches it, and the one that's named does.
  claim every period in 0..=steps.size {
    match result[period] {
      some(cause) => reaches(steps, cause, period)
      none => every cause: Cause { not reaches(steps, cause, period) }
    }
  }

  earlier = earlier_causes(steps)
  later = later_causes(steps)
  List.filled_by(steps.size + 1, period => earlier[period] else later[period])
}

// Returns the periods that one of the gauge's own steps puts in doubt by itself.
pub fn periods_reached(roles: [Role], step: Size) -> List<Size> {
  claim every period: Size {
    result.has(period) == can_reach(roles, Cause { step, is_inherited: false }, period)
  }

  steps = List.filled_by(roles.size, at => Step { role: roles[at], is_followed: at == step })
  proof causes_by_role(steps, roles)
  var periods = List<Size>()
  for period, cause in causes(steps) {
    invariant every done: Size {
      periods.has(done)
        == (done < period and can_reach(roles, Cause { step, is_inherited: false }, done))
    }

    if cause is not none { periods.push(period) }
  }

  periods
}

spec fn is_spoiled(step: Step) -> Bool {
  step.role is :unproven_pass | :contradicted_pass and step.has_inherited
}

// The step's doubt goes back past this pass, or it's a drop and its doubt goes on past it.
spec fn gets_past(steps: [Step], step: Size, pass: Int) -> Bool {
  if pass < step { return reaches_back(steps, step, pass) }
  steps.get(step)?.role == :drop
    and reaches_forward(steps, Cause { step, is_inherited: false }, pass + 1)
}

// Returns the steps whose doubt gets past a pass that has inherited one.
pub fn past_spoiled_passes(steps: [Step]) -> List<Size> {
  proved require every step in steps { step.is_followed or not step.role.raises_doubt() }
  claim every step: Size {
    result.has(step)
      == any pass in 0..steps.size { is_spoiled(steps[pass]) and gets_past(steps, step, pass) }
  }

  confirmed = confirmed_periods(steps)
  var found = List<Size>(), open_drops = List<Size>(), follows_spoiled_pass = false
  for at, step in steps {
    invariant follows_spoiled_pass == any pass in 0..at {
      is_spoiled(steps[pass])
        and every other in pass..at { steps[other].role is not :good_pass | :adjustment }
    }

    invariant every drop: Size {
      open_drops.has(drop)
        == (drop < at
          and steps[drop].role == :drop
          and not confirmed[drop + 1]
          and every other in drop..at {
            steps[other].role != :good_pass and not is_spoiled(steps[other])
          })
    }

    invariant every done: Size {
      found.has(done)
        == (done < at
          and any pass in 0..at { is_spoiled(steps[pass]) and gets_past(steps, done, pass) })
    }

    match step.role {
      :failure | :blind_adjustment => if follows_spoiled_pass { found.push(at) }
      :drop => if not confirmed[at + 1] { open_drops.push(at) }
      :unproven_pass | :contradicted_pass => if step.has_inherited {
        follows_spoiled_pass = true
        found.append(replace(edit open_drops, []))
      }
      :adjustment => follows_spoiled_pass = false
      :good_pass => {
        follows_spoiled_pass = false
        open_drops.clear()
      }
    }
  }

  found
}

// The rest of this file is about the harms that the rules are there to prevent.

// Whatever the gauge's history holds after an adjustment, the same earlier periods are in doubt.
pub proof fn nothing_after_an_adjustment_clears_earlier_work(
  steps: [Step],
  others: [Step],
  adjustment: Size,
  period: Size,
) {
  require period <= adjustment < steps.size, adjustment < others.size
  require every at in 0..=adjustment { steps[at] == others[at] }
  require steps[adjustment].role is :adjustment | :blind_adjustment
  require steps[adjustment].role == :adjustment or steps[adjustment].is_followed
  claim (causes(steps)[period] is none) == (causes(others)[period] is none)

  if causes(steps)[period] is some(cause) {
    still_reaches(steps, others, adjustment, period, cause)
  }

  if causes(others)[period] is some(cause) {
    still_reaches(others, steps, adjustment, period, cause)
  }
}

proof fn still_reaches(
  steps: [Step],
  others: [Step],
  adjustment: Size,
  period: Size,
  cause: Cause,
) {
  require period <= adjustment < steps.size, adjustment < others.size
  require every at in 0..=adjustment { steps[at] == others[at] }
  require steps[adjustment].role is :adjustment | :blind_adjustment
  require steps[adjustment].role == :adjustment or steps[adjustment].is_followed
  require reaches(steps, cause, period)
  claim reaches(others, Cause { ..cause, step: min(cause.step, adjustment) }, period)
}

// A gauge with no fault of its own is in doubt only after it's calibrated against a doubtful one.
pub proof fn inherited_doubt_never_goes_back(steps: [Step], period: Size) {
  require period <= steps.size
  require every step in steps { step.role is not :failure | :drop | :blind_adjustment }
  require every at in 0..period { not steps[at].has_inherited }
  claim causes(steps)[period] is none
}

// Work on either side of a failed check is in doubt, if only drops and unsound passes come between.
pub proof fn a_failure_is_never_overlooked(steps: [Step], failure: Size, period: Size) {
  require period <= steps.size, failure < steps.size
  require steps[failure].role == :failure and steps[failure].is_followed
  require every at in min(period, failure)..max(period, failure) {
    steps[at].role is :failure | :drop | :unproven_pass | :contradicted_pass
  }

  claim causes(steps)[period] is not none
}
