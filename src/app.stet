// The state of the interface, and what the planner can do to it. It knows nothing of keys or files.
import ./cells { Column }
import ./clashes
import ./folder { Project }
import ./plan { Code, Phase, Plan, Row }

// A plan, and how many clashes each of its phases has.
pub data Version { plan: Plan, counts: List<(Phase, Int)> }

// This is copied at every key, so all that's large is Frozen.
pub type App {
  pub readonly field: Frozen<Plan>,
  pub readonly pool: Frozen<List<Code>>,
  pub readonly current: Frozen<Version>,
  // The selected cell. The row is 0 in an empty table.
  pub row: Row = 0,
  pub readonly column: Column = :code,
  // The selected place in the list of free codes.
  pub choice: Size = 0,
}

pub fn App.new(take project: Project) -> App {
  Project { field, plan, pool } = take project
  App {
    field: Frozen.of(field),
    pool: Frozen.of(pool),
    current: Frozen.of(Version { counts: clashes.count_by_phase(plan), plan }),
  }
}

// Stays put at either end of the row.
pub fn App.move_column(edit self, step: Int) {
  if Column.all.get(Int(@column) + step) is some(column) { @column = column }
}
