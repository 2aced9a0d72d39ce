// The plan and its base, the versions that undo and redo lead to, and which of them is saved.
import ./clashes
import ./field { Field }
import ./plan { Phase, Plan, Row }

// A plan, and how many clashes each of its phases has.
pub data Version { number: Int, plan: Plan, counts: List<(Phase, Int)> }

// A version to go back to, and the row whose edit lies between it and the next. If that edit took
// in others' changes, there's a base to go back to as well. A Version has none, since undoing an
// ordinary edit mustn't forget that the crews have done its job.
data Step { version: Frozen<Version>, row: Row, base: Frozen<Field>? = none }

pub type History {
  pub readonly current: Frozen<Version>,
  // The table that the plan was made from.
  pub readonly base: Frozen<Field>,
  past: List<Step> = [],
  future: List<Step> = [],
  last_number: Int = 0,
  // The version that's on the disk, or none if a failed save has left that in doubt.
  saved_number: Int? = 0,
  // The plan that was last opened or saved, or none if a save has failed since.
  pub readonly saved_plan: ProofOnly<Plan?>,
}
  // Whichever version undo and redo lead to, it only counts as saved if it's the plan on the disk.
  claim is_accounted_for(@current.value, @last_number, @saved_number, @saved_plan)
  claim every step in @past {
    is_accounted_for(step.version.value, @last_number, @saved_number, @saved_plan)
  }
  claim every step in @future {
    is_accounted_for(step.version.value, @last_number, @saved_number, @saved_plan)
  }
  claim if @saved_number is some(number) { number <= @last_number }
  // No two versions have one number.
  claim (@past + @future).all_distinct(step => step.version.number)
  claim every step in @past + @future { step.version.number != @current.number }
  claim every method except [saved, not_saved] { identical(@saved_plan, old @saved_plan) }

spec fn is_accounted_for(
  version: Version,
  last_number: Int,
  saved_number: Int?,
  saved_plan: Plan?,
) -> Bool {
  version.number <= last_number and if saved_number == version.number { saved_plan == version.plan }
}

pub fn History.new(take plan: Plan, take base: Frozen<Field>) -> History {
  History {
    base,
    saved_plan: proof_only(plan),
    current: Frozen.of(Version { number: 0, counts: clashes.count_by_phase(plan), plan }),
  }
}

// How many edits can be undone.
pub spec fn History.edits(self) -> Int { @past.size }

// Makes an edit, for which `row` was selected. One that takes in others' changes has a new base.
pub fn History.add(
  edit self,
  take plan: Plan,
  take counts: List<(Phase, Int)>,
  row: Row,
  take new_base: Frozen<Field>? = none,
) {
  @last_number += 1
  next = Frozen.of(Version { number: @last_number, plan, counts })
  @past.push(@go_to(Step { version: next, row, base: new_base }))
  @future.clear()
}

// These two return the row of the edit, or none if there's no edit to undo or redo.
pub fn History.undo(edit self) -> Row? {
  step = try @past.pop()
  @future.push(@go_to(step))
  step.row
}

pub fn History.redo(edit self) -> Row? {
  step = try @future.pop()
  @past.push(@go_to(step))
  step.row
}

// Returns the step that leads back.
fn History.go_to(edit self, take step: Step) -> Step {
  proved require is_accounted_for(step.version.value, @last_number, @saved_number, @saved_plan)
  proved require step.version.number != @current.number
  proved require every other in @past + @future { other.version.number != step.version.number }

  var back = Step { version: replace(edit @current, step.version), row: step.row }
  if step.base is some(base) { back.base = replace(edit @base, base) }
  back
}

// This isn't an edit, so it can't be undone.
pub fn History.set_base(edit self, take base: Frozen<Field>) { @base = base }

pub fn History.is_saved(self) -> Bool {
  claim if result { @saved_plan == @current.plan }

  @saved_number == @current.number
}

pub fn History.saved(edit self) {
  @saved_number = @current.number
  @saved_plan = proof_only(@current.plan)
}

pub fn History.not_saved(edit self) {
  @saved_number = none
  @saved_plan = proof_only(none)
}
