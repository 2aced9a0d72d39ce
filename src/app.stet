// The state of the interface, and what the planner can do to it. It knows nothing of keys or files.
import ./assign
import ./caseless { Caseless }
import ./cells { Column }
import ./changes { Job }
import ./clashes { Clash, involves, is_clash }
import ./field { Field }
import ./folder { Project, Saved }
import ./messages { Notice }
import ./news { FieldWatch, Occasion }
import ./others { Change }
import ./plan { Antenna, Code, Phase, Plan, Pool, Row }

// A plan, and how many clashes each of its phases has.
pub data Version { number: Int, plan: Plan, counts: List<(Phase, Int)> }

// A version to go back to, and the row whose edit lies between it and the next. If that edit took
// in others' changes, there's a base to go back to as well. A Version has none, since undoing an
// ordinary edit mustn't forget that the crews have done its job.
data Step { version: Frozen<Version>, row: Row, base: Frozen<Field>? = none }

// What the text that's being typed is for.
pub type Prompt = cell | new_name | search

pub type Dialog =
  | keys
  | unsaved_work
  | change_list(Frozen<List<Job>>)
  | changes_by_others(Frozen<List<Change>>)

// This is copied at every key, so all that's large is Frozen.
pub type App {
  // The table that the crews have now.
  pub readonly field: FieldWatch,
  // The table that the plan was made from.
  pub readonly base: Frozen<Field>,
  pub readonly pool: Frozen<Pool>,
  pub readonly current: Frozen<Version>,
  past: List<Step> = [],
  future: List<Step> = [],
  last_number: Int = 0,
  // The version that's on the disk, or none if a failed save has left that in doubt.
  saved_number: Int? = 0,
  // The plan that was last opened or saved, or none if a save has failed since.
  saved_plan: ProofOnly<Plan?>,
  // The selected cell. The row is 0 in an empty table.
  pub row: Row = 0,
  pub readonly column: Column = :code,
  // The phase that the table is narrowed to, or none for all of them.
  pub readonly phase: Phase? = none,
  // The selected place in the list of free codes.
  pub choice: Size = 0,
  pub readonly prompt: Prompt? = none,
  pub typed: Text = "",
  pub dialog: Dialog? = none,
  pub notice: Notice? = none,
}
  // Whichever version undo and redo lead to, it only counts as saved if it's the plan on the disk.
  claim is_accounted_for(@current.value, @last_number, @saved_number, @saved_plan)
  claim every step in @past {
    is_accounted_for(step.version.value, @last_number, @saved_number, @saved_plan)
  }
  claim every step in @future {
    is_accounted_for(step.version.value, @last_number, @saved_number, @saved_plan)
  }
  claim if @saved_number is some(number) { number <= @last_number }
  // No two versions have one number.
  claim (@past + @future).all_distinct(step => step.version.number)
  claim every step in @past + @future { step.version.number != @current.number }
  claim every method except [saved, not_saved] { identical(@saved_plan, old @saved_plan) }

spec fn is_accounted_for(
  version: Version,
  last_number: Int,
  saved_number: Int?,
  saved_plan: Plan?,
) -> Bool {
  version.number <= last_number and if saved_number == version.number { saved_plan == version.plan }
}

pub fn App.new(take project: Project) -> App {
  notice = messages.opened(project)
  Project { field, base, plan, pool, .. } = take project
  now = Frozen.of(field)
  App {
    field: FieldWatch(now),
    base: if take base is some(kept) { Frozen.of(kept) } else { now },
    pool: Frozen.of(pool),
    saved_plan: proof_only(plan),
    current: Frozen.of(Version { number: 0, counts: clashes.count_by_phase(plan), plan }),
    notice,
  }
}

// Stays put at either end of the row.
pub fn App.move_column(edit self, step: Int) {
  if Column.all.get(Int(@column) + step) is some(column) { @column = column }
}

pub fn App.has_selection(self) -> Bool { @row < @current.plan.size() }

// These two go around the phases in which something operates, by way of all phases.
pub fn App.next_phase(edit self) {
  @phase = @current.counts.first_where(((phase, _)) => phase > (@phase else Int(0)))?.0
}

pub fn App.previous_phase(edit self) {
  @phase = @current.counts.last_where(((phase, _)) => if @phase is some(now) {
    phase < now
  } else {
    true
  })?.0
}

// The phases in view in which the antenna has a part in a clash.
pub fn App.troubled_phases(self, row: Row) -> List<Phase> {
  require row < @current.plan.size()
  claim every phase: Phase {
    result.has(phase)
      == ((@phase is none or @phase == phase) and any clash: Clash {
        involves(clash, row) and is_clash(@current.plan, clash, phase)
      })
  }

  clashes.phases_with_clashes(@current.plan, row).filter(phase => @is_in_view(phase))
}

pub fn App.is_in_view(self, phase: Phase) -> Bool { @phase is none or @phase == phase }

pub fn App.next_clash(edit self) {
  if @next_row_where(row => not @troubled_phases(row).is_empty()) is some(row) {
    @row = row
  } else {
    @notice = messages.no_clash(@phase)
  }
}

// Finds the antenna with that name, or else the next one whose name contains the text.
fn App.search(self, typed: Str) -> Row {
  wanted = Caseless(typed.trim())
  @current.plan.find(typed.trim())
    else @next_row_where(row => Caseless(@current.plan.antennas[row].name).contains(wanted))
    else fail messages.not_found(typed.trim())
}

// Looks below the selected row, and then from the top.
fn App.next_row_where(self, is_wanted: fn(Row) -> Bool) -> Row? {
  size = @current.plan.size()
  for step in 1..=size {
    row = (@row + step) % size
    if is_wanted(row) { return row }
  }

  none
}

// Starts to edit the selected cell, from its own text unless the planner has typed over that.
pub fn App.edit_cell(edit self, typed_over: Str? = none) {
  require @has_selection()

  @prompt = :cell
  @typed = if typed_over is some(text) { text } else { cells.text(@current.plan, @row, @column) }
}

pub fn App.ask(edit self, prompt: Prompt) {
  @prompt = prompt
  @typed.clear()
}

// The plan as it would be if what's been typed were entered in the selected cell.
pub fn App.preview(self) -> Plan { @plan_as_typed(@field.latest.value) }

fn App.plan_as_typed(self, field: Field) -> Plan {
  var plan = copy @current.plan
  cells.set(edit plan, @row, @column, @typed)
  (before, after) = (@current.plan.antennas[@row], plan.antennas[@row])
  if after.code != before.code and after.code is some(code) and not @pool.value.has(code) {
    fail messages.outside_pool(code, @pool.value)
  }

  // The change list would have the crews take it down and put up another.
  if after.name != before.name and field.find(before.name) is not none {
    fail messages.known_to_crews(before.name)
  }

  plan
}

// If the text is refused, the prompt stays open so that it can be corrected.
pub fn App.enter(edit self) {
  prompt = @prompt else return
  {
    match prompt {
      :cell => @change_to(@preview())
      :new_name => @add(cells.unused_name(@current.plan, @typed))
      :search => @row = @search(@typed)
    }
  } catch refusal {
    return @warn(refusal.message)
  }

  @prompt = none
}

// Like `enter` in the column of names, where the field.csv that has just been read may rule one
// out.
pub fn App.rename(edit self, take field: Field) {
  plan = @plan_as_typed(field) catch refusal {
    @update_field(field, :refused_renaming)
    return @warn(refusal.message)
  }

  @change_to(plan)
  @prompt = none
  @update_field(field, :renaming)
}

// A new antenna is most often another sector of a site, so it starts from the selected one.
fn App.add(edit self, take name: Text) {
  proved require every antenna in @current.plan.antennas { antenna.name != name }

  var plan = copy @current.plan
  plan.add(
    if plan.antennas.get(@row) is some(selected) {
      Antenna { ..selected.value, name, code: none }
    } else {
      Antenna { name }
    }
  )
  @row = plan.size() - 1
  @change_to(plan)
}

pub fn App.remove(edit self) {
  require @has_selection()

  var plan = copy @current.plan
  @notice = messages.removed(plan.antennas[@row].name)
  plan.remove(@row)
  @change_to(plan)
  @select_near(@row)
}

// The row may have been the last, and be gone.
fn App.select_near(edit self, row: Row) { @row = max(min(row, @current.plan.size() - 1), 0) }

pub fn App.cancel(edit self) { @prompt = none }

pub fn App.take_code(edit self, code: Code) {
  require @has_selection()

  @change_to(@current.plan.with_code(@row, code))
  @notice = messages.took_code(@current.plan.antennas[@row].name, code)
}

pub fn App.give_missing_codes(edit self) {
  spec outcome = assign.missing_codes((old @current).plan, (old @pool).value, old @phase)
  claim @current.plan == outcome.plan
  claim assign.only_adds_codes(old @current.plan, @current.plan)
  claim if outcome.left.first() is some(first) {
    @row == first and @notice is some(:warning(_))
  } else {
    @row == old @row
  }

  // It's one unsaved edit, or none if it gives no code.
  claim if outcome.coded > 0 {
    not @is_saved() and @past.size == (old @past).size + 1
  } else {
    identical(self, App { ..old self, row: @row, notice: @notice })
  }

  assign.Outcome { plan, coded, left } = assign.missing_codes(@current.plan, @pool.value, @phase)

  // A free code starts no clash, so the counts stay.
  if coded > 0 { @add_version(plan, @current.counts, former_base: none) }
  if left.first() is some(first) { @row = first }
  names = left.map(row => copy @current.plan.antennas[row].name)
  @notice = messages.gave_codes(coded, names, @phase)
}

// `plan` may differ from the current one only in the selected antenna and its links.
fn App.change_to(edit self, take plan: Plan) {
  if plan == @current.plan { return }
  counts = clashes.recount(@current.counts, @current.plan, plan, @row)
  @add_version(plan, counts, former_base: none)
}

fn App.add_version(
  edit self,
  take plan: Plan,
  take counts: List<(Phase, Int)>,
  take former_base: Frozen<Field>?,
) {
  @last_number += 1
  next = Frozen.of(Version { number: @last_number, plan, counts })
  @past.push(Step { version: replace(edit @current, next), row: @row, base: former_base })
  @future.clear()
}

pub fn App.undo(edit self) {
  step = @past.pop() else return @warn(messages.nothing_to_undo)
  @future.push(@go_to(step))
}

pub fn App.redo(edit self) {
  step = @future.pop() else return @warn(messages.nothing_to_redo)
  @past.push(@go_to(step))
}

// Returns the step that leads back.
fn App.go_to(edit self, take step: Step) -> Step {
  proved require is_accounted_for(step.version.value, @last_number, @saved_number, @saved_plan)
  proved require step.version.number != @current.number
  proved require every other in @past + @future { other.version.number != step.version.number }

  var back = Step { version: replace(edit @current, step.version), row: step.row }
  if step.base is some(base) { back.base = replace(edit @base, base) }
  @select_near(back.row)
  back
}

pub fn App.warn(edit self, message: Str) { @notice = :warning(message) }

// Keeps a field.csv that has just been read, and warns if there's news of it.
fn App.update_field(edit self, take field: Field, occasion: Occasion) {
  if @field.update(field, occasion) is some(news) { @warn(news) }
}

pub fn App.show_others(edit self, take field: Field) {
  found = others.find(@base.value, field, @current.plan)
  if found.is_empty() {
    @notice = messages.no_changes_by_others
    return
  }

  @update_field(field, :list_of_others)
  @dialog = :changes_by_others(Frozen.of(found))
}

// Takes in the changes that `show_others` has listed.
pub fn App.take_in(edit self, shown: [Change]) {
  claim @current.plan
    == others.take_in((old @base).value, (old @field).latest.value, old @current.plan)
  claim @base == (old @field).latest and @field == old @field and not @is_saved()

  selected = copy @current.plan.antennas.get(@row)?.name
  plan = others.take_in(@base.value, @field.latest.value, @current.plan)
  counts = clashes.count_by_phase(plan)
  former_base = replace(edit @base, @field.latest)
  @add_version(plan, counts, former_base)
  @select_near((if selected is some(name) { @current.plan.find(name) } else { none }) else @row)

  conflicts = shown.count(change => change.is_conflict)
  @notice = messages.took_in(shown.size - conflicts, conflicts, @loose_ends())
}

pub fn App.show_changes(edit self, take field: Field) {
  @update_field(field, :list_of_jobs)
  @dialog = :change_list(Frozen.of(changes.between(@field.latest.value, @current.plan)))
}

// What the planner should know before the change list goes to the crews.
pub fn App.loose_ends(self) -> Text? {
  clash_phases = @current.counts.filter(((_, count)) => count > 0).map(((phase, _)) => Int(phase))
  uncoded = @current.plan.antennas.count(antenna => antenna.code is none)
  messages.loose_ends(clash_phases, uncoded)
}

pub fn App.is_saved(self) -> Bool {
  claim if result { @saved_plan == @current.plan }

  @saved_number == @current.number
}

pub fn App.saved(edit self, take saved: Saved) {
  claim @is_saved() and @current.plan == old @current.plan

  // Removals, and jobs that undo others' changes, don't go out unnoticed.
  claim saved.removed.is_empty() and saved.changes_by_others == 0 or @notice is some(:warning(_))

  @saved_number = @current.number
  @saved_plan = proof_only(@current.plan)
  news = @field.update(saved.field, :save)
  if saved.changes_by_others == 0 { @base = @field.latest }
  @notice = messages.saved(saved.jobs, saved.removed, saved.changes_by_others, news, @loose_ends())
}

pub fn App.not_saved(edit self, reason: Str) {
  claim @saved_plan is none

  @saved_number = none
  @saved_plan = proof_only(none)
  @notice = messages.not_saved(reason)
}
