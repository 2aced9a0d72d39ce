// Saves the plan and reads field.csv for the view, and tells the app how that went.
part of main

import ./field { Field }
import ./folder { Saved, Unusable }
import ./plan { Plan }

fn save(path: Path, edit on_disk: Frozen<OnDisk>, edit app: App) {
  // The plan counts as saved just if it was this plan that was written, and nothing failed.
  claim before folder.save(_, _, plan, base) {
    plan == (old app).plan() and base == (old app).history.base.value
  }

  claim app.is_saved() == folder.save returned _
  claim after folder.save(_, _, _, _) failed _ { App.not_saved called }

  saved = in_plain_words(() => {
    save_or_give_way(path, edit on_disk, app.plan(), app.base())
  }) catch problem {
    return app.not_saved(problem.message)
  }

  app.saved(saved)
}

// After someone else's save, it sets the plan aside, and fails with where that is.
fn save_or_give_way(path: Path, edit on_disk: Frozen<OnDisk>, plan: Plan, base: Field) -> Saved {
  folder.save(path, edit on_disk, plan, base) catch io.Error { reason: :changed, .. } {
    name = folder.set_aside(path, plan)
    fail Unusable { message: "someone else changed plan.csv. Yours is in {name}." }
  }
}

// Returns none, with a warning, if field.csv can't be used.
fn read_field(path: Path, edit app: App) -> Field? {
  in_plain_words(() => folder.read_field(path)) catch problem {
    app.warn(problem.message)
    return none
  }
}

// Runs `step`, and gives a failure of the disk a message for the planner, as the folder's own have.
fn in_plain_words<R>(step: fn() -> R fails Unusable | io.Error) -> R fails Unusable {
  step() catch io.Error(problem) { fail Unusable { message: problem.unquoted() } }
}
