// A project's folder, and the files in it.
import io
import ./numbers
import ./plan { Code, Plan, max_code }
import ./sheet

// LTE's physical cell identities.
const usual_pool = "0-503"

// `field` is the table that the crews have now. `pool` is in rising order.
pub data Project { field: Plan, plan: Plan, pool: List<Code> }

pub data Unusable { message: Text }

// Each file may be missing. The plan starts as a copy of the field's table, which starts empty.
pub fn open(folder: Path) -> Project {
  if io.stat(folder)?.kind != :folder {
    fail Unusable { message: "{folder.display()} isn't a folder" }
  }

  field = read_table(folder, "field.csv", :ignore) else Plan.new()
  plan = read_table(folder, "plan.csv", :refuse) else field
  Project { field, plan, pool: read_pool(folder) }
}

fn read_table(folder: Path, name: Str, other_columns: sheet.OtherColumns) -> Plan? {
  text = try read_if_there(folder, name)
  sheet.read(text, other_columns) catch mistake {
    fail Unusable { message: "{name}, line {mistake.line}: {mistake.message}" }
  }
}

fn read_pool(folder: Path) -> List<Code> {
  text = read_if_there(folder, "pool.txt") else usual_pool
  if numbers.parse(text.trim_prefix("\u{feff}"), 0, max_code) is some(codes)
      and not codes.is_empty() {
    return codes.map(code => Code(code))
  }

  fail Unusable { message: "pool.txt: Give one or more codes from 0 to {max_code}, as in 0-11 20." }
}

fn read_if_there(folder: Path, name: Str) -> Text? {
  io.read_text("{folder}/{name}") catch io.Error { reason: :missing, .. } { return none }
}
