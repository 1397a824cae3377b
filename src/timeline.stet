// The rules of doubt for one gauge, within one band of its scale.
//
// A gauge's history is a list of steps, and its service periods are the gaps around them: period i
// ends at step i, and the last period is still open. So there's one more period than steps.

pub type Role =
  | good_pass
  | unproven_pass      // one against a reference that can't be shown to have been free of doubt
  | contradicted_pass  // one that was recorded together with a failure
  | failure
  | drop
  | adjustment        // one that came straight after a check
  | blind_adjustment  // one that didn't, so nobody knows how the gauge read before it

pub data Step {
  role: Role,
  is_followed: Bool = true,     // whether any doubt that the step itself raises is being traced
  has_inherited: Bool = false,  // whether it was made against a reference that was in doubt
}

// The step that puts a period in doubt.
pub data Cause { step: Size, is_inherited: Bool }

pub fn Role.raises_doubt(self) -> Bool { self is :failure | :drop | :blind_adjustment }

// Returns true if what's found after this step says nothing about the work before it.
pub fn Role.shields_earlier_work(self) -> Bool { self is :good_pass | :adjustment }

// Says, for each period, whether a good pass follows it with no failure or adjustment on the way.
pub fn confirmed_periods(steps: [Step]) -> List<Bool> {
  var confirmed = List.filled(steps.size + 1, false)
  for at in reverse 0..steps.size {
    confirmed[at] = match steps[at].role {
      :good_pass => true
      :unproven_pass | :contradicted_pass | :drop => confirmed[at + 1]
      :failure | :adjustment | :blind_adjustment => false
    }
  }

  confirmed
}

// Gives each period the nearest later failure or blind adjustment that reaches back to it.
fn later_causes(steps: [Step]) -> List<Cause?> {
  var causes = List<Cause?>.filled(steps.size + 1, none)
  for at in reverse 0..steps.size {
    step = steps[at]
    if step.is_followed and step.role is :failure | :blind_adjustment {
      causes[at] = Cause { step: at, is_inherited: false }
    } else if not step.role.shields_earlier_work() {
      causes[at] = causes[at + 1]
    }
  }

  causes
}

// Gives each period the latest earlier step whose doubt no good pass has ended.
fn earlier_causes(steps: [Step]) -> List<Cause?> {
  confirmed = confirmed_periods(steps)
  var causes = List<Cause?>.filled(steps.size + 1, none)
  for at, step in steps {
    is_unanswered_drop = step.role == :drop and not confirmed[at + 1]
    if step.is_followed and (step.role == :failure or is_unanswered_drop) {
      causes[at + 1] = Cause { step: at, is_inherited: false }
    } else if step.has_inherited {
      causes[at + 1] = Cause { step: at, is_inherited: true }
    } else if step.role != :good_pass {
      causes[at + 1] = causes[at]
    }
  }

  causes
}

// Returns the cause of doubt for each period that has one.
pub fn causes(steps: [Step]) -> List<Cause?> {
  earlier = earlier_causes(steps)
  later = later_causes(steps)
  List.filled_by(steps.size + 1, period => earlier[period] else later[period])
}
