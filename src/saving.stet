// Saves the plan and reads field.csv for the view, and tells the app how that went.
part of main

import ./field as fields
import ./plan { Plan }

fn save(path: Path, edit on_disk: Frozen<OnDisk>, edit app: App) {
  // The plan counts as saved just if it was this plan that was written, and nothing failed.
  claim before folder.save(_, _, plan, base) {
    plan == (old app).plan() and base == (old app).base()
  }

  claim app.is_saved() == folder.save returned _
  claim after folder.save(_, _, _, _) failed _ { App.not_saved called }

  saved = folder.save(path, edit on_disk, app.plan(), app.base()) catch e {
    return app.not_saved(match e {
      folder.Unusable(problem) => problem.message
      io.Error(problem) if problem.reason is :changed => give_way(path, app.plan())
      io.Error(problem) => problem.unquoted()
    })
  }

  app.saved(saved)
}

// Sets the plan aside after someone else's save, and says how that went.
fn give_way(path: Path, plan: Plan) -> Text {
  name = folder.set_aside(path, plan) catch e { return e.unquoted() }
  "someone else changed plan.csv. Yours is in {name}."
}

// Returns none, with a warning, if field.csv can't be used.
fn read_field(path: Path, edit app: App) -> fields.Field? {
  folder.read_field(path) catch e {
    app.warn(match e {
      folder.Unusable(problem) => problem.message
      io.Error(problem) => problem.unquoted()
    })

    return none
  }
}
