// The state of the interface, and what the planner can do to it. It knows nothing of keys or files.
part selection

import ./assign
import ./cells { Column }
import ./changes { Job }
import ./clashes { Clash, involves, is_clash }
import ./field { Field }
import ./folder { Project, Saved }
import ./history { History }
import ./messages { Notice }
import ./news { FieldWatch, Occasion }
import ./others { Change }
import ./plan { Antenna, Code, Phase, Plan, Pool, Row }

// What the text that's being typed is for.
pub type Prompt = cell | new_name | search

pub type Dialog =
  | keys
  | unsaved_work
  | change_list(Frozen<List<Job>>)
  | changes_by_others(Frozen<List<Change>>)

// This is copied at every key, so all that's large is Frozen.
pub type App {
  // The table that the crews have now.
  pub readonly field: FieldWatch,
  pub readonly pool: Frozen<Pool>,
  // The plan and its base.
  pub readonly history: History,
  // The selected cell. The row is 0 in an empty table.
  pub row: Row = 0,
  pub readonly column: Column = :code,
  // The phase that the table is narrowed to, or none for all of them.
  pub readonly phase: Phase? = none,
  // The selected place in the list of free codes.
  pub choice: Size = 0,
  pub readonly prompt: Prompt? = none,
  pub typed: Text = "",
  pub dialog: Dialog? = none,
  pub notice: Notice? = none,
}
  claim every method except [saved, not_saved] {
    identical(@history.saved_plan, (old @history).saved_plan)
  }

pub fn App.new(take project: Project) -> App {
  notice = messages.opened(project)
  Project { field, base, plan, pool, .. } = take project
  now = Frozen.of(field)
  App {
    field: FieldWatch(now),
    pool: Frozen.of(pool),
    history: History(plan, if take base is some(kept) { Frozen.of(kept) } else { now }),
    notice,
  }
}

pub fn App.plan(self) -> read Plan { @history.current.plan }

// How many clashes each of the plan's phases has.
pub fn App.counts(self) -> [(Phase, Int)] { @history.current.counts }

pub fn App.base(self) -> read Field { @history.base.value }

// Starts to edit the selected cell, from its own text unless the planner has typed over that.
pub fn App.edit_cell(edit self, typed_over: Str? = none) {
  require @has_selection()

  @prompt = :cell
  @typed = if typed_over is some(text) { text } else { cells.text(@plan(), @row, @column) }
}

pub fn App.ask(edit self, prompt: Prompt) {
  @prompt = prompt
  @typed.clear()
}

pub fn App.cancel(edit self) { @prompt = none }

// The plan as it would be if what's been typed were entered in the selected cell.
pub fn App.preview(self) -> Plan { @plan_as_typed(@field.latest.value) }

fn App.plan_as_typed(self, field: Field) -> Plan {
  var plan = copy @plan()
  cells.set(edit plan, @row, @column, @typed)
  (before, after) = (@plan().antennas[@row], plan.antennas[@row])
  if after.code != before.code and after.code is some(code) and not @pool.value.has(code) {
    fail messages.outside_pool(code, @pool.value)
  }

  // The change list would have the crews take it down and put up another.
  if after.name != before.name and field.find(before.name) is not none {
    fail messages.known_to_crews(before.name)
  }

  plan
}

// If the text is refused, the prompt stays open so that it can be corrected.
pub fn App.enter(edit self) {
  prompt = @prompt else return
  {
    match prompt {
      :cell => @change_to(@preview())
      :new_name => @add(cells.unused_name(@plan(), @typed))
      :search => @row = @search(@typed)
    }
  } catch refusal {
    return @warn(refusal.message)
  }

  @prompt = none
}

// Like `enter`, for a name, which the field.csv that has just been read may rule out.
pub fn App.rename(edit self, take field: Field) {
  plan = @plan_as_typed(field) catch refusal {
    @update_field(field, :refused_renaming)
    return @warn(refusal.message)
  }

  @change_to(plan)
  @prompt = none
  @update_field(field, :renaming)
}

// A new antenna is most often another sector of a site, so it starts from the selected one.
fn App.add(edit self, take name: Text) {
  proved require every antenna in @plan().antennas { antenna.name != name }

  var plan = copy @plan()
  plan.add(
    if plan.antennas.get(@row) is some(selected) {
      Antenna { ..selected.value, name, code: none }
    } else {
      Antenna { name }
    }
  )
  @row = plan.size() - 1
  @change_to(plan)
}

pub fn App.remove(edit self) {
  require @has_selection()

  var plan = copy @plan()
  @notice = messages.removed(plan.antennas[@row].name)
  plan.remove(@row)
  @change_to(plan)
  @select_near(@row)
}

pub fn App.take_code(edit self, code: Code) {
  require @has_selection()

  @change_to(@plan().with_code(@row, code))
  @notice = messages.took_code(@plan().antennas[@row].name, code)
}

pub fn App.give_missing_codes(edit self) {
  spec outcome = assign.missing_codes((old self).plan(), (old @pool).value, old @phase)
  claim @plan() == outcome.plan
  claim assign.only_adds_codes((old self).plan(), @plan())
  claim if outcome.left.first() is some(first) {
    @row == first and @notice is some(:warning(_))
  } else {
    @row == old @row
  }

  // It's one unsaved edit, or none if it gives no code.
  claim if outcome.coded > 0 {
    not @is_saved() and @history.edits() == (old @history).edits() + 1
  } else {
    identical(self, App { ..old self, row: @row, notice: @notice })
  }

  assign.Outcome { plan, coded, left } = assign.missing_codes(@plan(), @pool.value, @phase)

  // A free code starts no clash, so the counts stay.
  if coded > 0 { @history.add(plan, @counts(), @row) }
  if left.first() is some(first) { @row = first }
  names = left.map(row => copy @plan().antennas[row].name)
  @notice = messages.gave_codes(coded, names, @phase)
}

// `plan` may differ from the current one only in the selected antenna and its links.
fn App.change_to(edit self, take plan: Plan) {
  if plan == @plan() { return }
  counts = clashes.recount(@counts(), @plan(), plan, @row)
  @history.add(plan, counts, @row)
}

pub fn App.undo(edit self) {
  row = @history.undo() else return @warn(messages.nothing_to_undo)
  @select_near(row)
}

pub fn App.redo(edit self) {
  row = @history.redo() else return @warn(messages.nothing_to_redo)
  @select_near(row)
}

pub fn App.warn(edit self, message: Str) { @notice = :warning(message) }

// Keeps a field.csv that has just been read, and warns if there's news of it.
fn App.update_field(edit self, take field: Field, occasion: Occasion) {
  if @field.update(field, occasion) is some(news) { @warn(news) }
}

pub fn App.show_others(edit self, take field: Field) {
  found = others.find(@base(), field, @plan())
  if found.is_empty() {
    @notice = messages.no_changes_by_others
    return
  }

  @update_field(field, :list_of_others)
  @dialog = :changes_by_others(Frozen.of(found))
}

// Takes in the changes that `show_others` has listed.
pub fn App.take_in(edit self, shown: [Change]) {
  claim @plan()
    == others.take_in((old @history).base.value, (old @field).latest.value, (old self).plan())
  claim @history.base == (old @field).latest and @field == old @field and not @is_saved()

  selected = copy @plan().antennas.get(@row)?.name
  plan = others.take_in(@base(), @field.latest.value, @plan())
  counts = clashes.count_by_phase(plan)
  @history.add(plan, counts, @row, new_base: @field.latest)
  @select_near((if selected is some(name) { @plan().find(name) } else { none }) else @row)

  conflicts = shown.count(change => change.is_conflict)
  @notice = messages.took_in(shown.size - conflicts, conflicts, @loose_ends())
}

pub fn App.show_changes(edit self, take field: Field) {
  @update_field(field, :list_of_jobs)
  @dialog = :change_list(Frozen.of(changes.between(@field.latest.value, @plan())))
}

// What the planner should know before the change list goes to the crews.
pub fn App.loose_ends(self) -> Text? {
  clash_phases = @counts().filter(((_, count)) => count > 0).map(((phase, _)) => Int(phase))
  uncoded = @plan().antennas.count(antenna => antenna.code is none)
  messages.loose_ends(clash_phases, uncoded)
}

pub fn App.is_saved(self) -> Bool {
  claim if result { @history.saved_plan == @plan() }

  @history.is_saved()
}

pub fn App.saved(edit self, take saved: Saved) {
  claim @is_saved() and @plan() == (old self).plan()

  // Removals, and jobs that undo others' changes, don't go out unnoticed.
  claim saved.removed.is_empty() and saved.changes_by_others == 0 or @notice is some(:warning(_))

  @history.saved()
  news = @field.update(saved.field, :save)
  if saved.changes_by_others == 0 { @history.set_base(@field.latest) }
  @notice = messages.saved(saved.jobs, saved.removed, saved.changes_by_others, news, @loose_ends())
}

pub fn App.not_saved(edit self, reason: Str) {
  claim @history.saved_plan is none

  @history.not_saved()
  @notice = messages.not_saved(reason)
}
