// The wording of what the app tells the planner.
import ./cells { Refusal }
import ./folder { Project }
import ./numbers
import ./plan { Code, Phase, Pool }

// The line below the panels.
pub type Notice = info(Text) | warning(Text)

// Says what was done, and then warns. It's a warning just if there's something to warn of.
fn report(done: [Text?], warnings: [Text?]) -> Notice {
  claim (result is :warning(_)) == warnings.any(warning => warning is not none)

  message = joined(done + warnings) else ""
  if warnings.any(warning => warning is not none) { :warning(message) } else { :info(message) }
}

// Joins the sentences that there are, and returns none if there aren't any.
fn joined(sentences: [Text?]) -> Text? {
  said = sentences.filter_map(sentence => copy sentence)
  if said.is_empty() { none } else { said.join(" ") }
}

fn when(is_due: Bool, take sentence: Text) -> Text? {
  if is_due { sentence } else { none }
}

pub fn opened(project: Project) -> Notice? {
  stale = when(project.is_list_stale, "changes.csv doesn't match the plan. Press s to write it.")
  set_aside = when(
    not project.set_aside.is_empty(),
    "Earlier work was set aside in {project.set_aside.join(", ")}.",
  )

  :warning(try joined([changes_by_others(project.changes_by_others), stale, set_aside]))
}

// `left` has the names of the antennas for which no code was free.
pub fn gave_codes(coded: Size, left: [Text], phase: Phase?) -> Notice {
  claim left.is_empty() or result is :warning(_)

  if coded == 0 and left.is_empty() {
    scope = if phase is some(only) { " in phase {only}" } else { "" }
    return :info("Every antenna{scope} has a code.")
  }

  report(
    [when(coded > 0, "Coded {coded.with_noun("antenna")}.")],
    [when(not left.is_empty(), "No code is free for {some_antennas(left)}.")],
  )
}

pub fn took_in(taken: Size, conflicts: Size, loose_ends: Text?) -> Notice {
  report(
    [
      when(taken > 0, "Took in {taken.with_noun("change")}."),
      when(conflicts > 0, "Kept yours in {conflicts.with_noun("conflict")}."),
    ],
    [loose_ends],
  )
}

pub fn saved(
  jobs: Size,
  removed: [Text],
  by_others: Size,
  news: Text?,
  loose_ends: Text?,
) -> Notice {
  claim removed.is_empty() and by_others == 0 or result is :warning(_)

  removals = when(not removed.is_empty(), "The list removes {some_antennas(removed)}.")
  report(
    ["Saved, with {jobs.with_noun("job")} in changes.csv."],
    [news, changes_by_others(by_others), removals, loose_ends],
  )
}

pub fn loose_ends(clash_phases: [Int], uncoded: Size) -> Text? {
  noun = if clash_phases.size == 1 { "phase" } else { "phases" }
  joined([
    when(not clash_phases.is_empty(), "Clashes remain in {noun} {numbers.format(clash_phases)}."),
    when(uncoded > 0, "{uncoded.with_noun("antenna has", "antennas have")} no code."),
  ])
}

fn changes_by_others(count: Size) -> Text? {
  when(count > 0, "field.csv has {count.with_noun("change")} by others. Press m.")
}

// Counts them, and names the first few.
fn some_antennas(names: [Text]) -> Text {
  named = names.first_items(3)
  rest = names.size - named.size
  more = if rest > 0 { " and {rest.with_commas()} more" } else { "" }
  "{names.size.with_noun("antenna")}: {named.join(", ")}{more}"
}

// Short messages.

pub const nothing_to_undo = "There's nothing to undo."
pub const nothing_to_redo = "There's nothing to redo."
pub const no_changes_by_others: Notice = :info("field.csv has no changes by others.")

pub fn no_clash(phase: Phase?) -> Notice {
  :info(
    if phase is some(only) {
      "Phase {only} has no clash."
    } else {
      "There's no clash in any phase."
    }
  )
}

pub fn removed(name: Str) -> Notice { :info("Removed {name}. Press u to undo.") }

pub fn took_code(name: Str, code: Code) -> Notice { :info("{name} now has code {code}.") }

pub fn not_saved(reason: Str) -> Notice { :warning("Not saved: {reason}") }

// Why typed text is refused, beyond the rules of src/cells.stet.

pub fn not_found(typed: Str) -> Refusal {
  Refusal { message: "No antenna's name contains {typed}." }
}

pub fn outside_pool(code: Code, pool: Pool) -> Refusal {
  Refusal { message: "Code {code} isn't in the pool, {numbers.format(pool)}." }
}

pub fn known_to_crews(name: Str) -> Refusal {
  Refusal { message: "The crews know {name} by that name, so it has to keep it." }
}
