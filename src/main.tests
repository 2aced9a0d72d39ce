// Scenes of starting the program. The others are in scenes/, with a file for each subject.
import server/scenarios { CommandResult, run_command, write_file }
import ./scenes/steps { quit, screen, start, town }

// Runs a scene. The program is only started by its steps.
pub fn in_town(scene: fn()) {
  scenarios.run(main, autostart: false, files: [("town/field.csv", town)], scene)
}

test "it shows the folder's table until q" with scenarios {
  in_town(() => {
    program = start()
    quit(program, "uq")  // The warning that there's nothing to undo doesn't stay behind.
    expect screen(program).is_blank()
  })
}

test "it says why it can't start" with scenarios {
  in_town(() => {
    expect run_command("").exit_code == 2
    expect run_command("town").stderr.contains("can't use the terminal")
    write_file("town/plan.csv", "shopping list")
    expect run_command("town") == CommandResult {
      exit_code: 1,
      stderr: "codeplan: plan.csv, line 1: There's no column called name.\n",
    }
  })
}

test "a file that can't be read isn't taken for a missing one" with scenarios {
  in_town(() => {
    name = each("field.csv", "plan.csv", "pool.txt", "changes.csv")
    scenarios.main_host().edit_disk(disk => disk.denied = ["town/{name}"])
    result = run_command("town")
    expect result.exit_code == 1 and result.stderr.contains(name)
  })
}
