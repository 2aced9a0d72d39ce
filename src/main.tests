// Scenes of starting the program. The others are in scenes/, with a file for each subject.
import server/scenarios { CommandResult, run_command, start_command, write_file }
import ./keyboard { escape }
import ./samples { header }
import ./scenes/steps {
  expect_jobs, expect_notice, expect_plan, press, quit, screen, start, start_on, town,
}

// Runs a scene. The program is only started by its steps.
pub fn in_town(scene: fn()) {
  scenarios.run(main, autostart: false, files: [("town/field.csv", town)], scene)
}

test "it shows the folder's table until q" with scenarios {
  in_town(() => {
    program = start()
    quit(program, "uq")  // The warning that there's nothing to undo doesn't stay behind.
    expect screen(program).is_blank()
  })
}

test "it says why it can't start" with scenarios {
  in_town(() => {
    expect run_command("").exit_code == 2
    expect run_command("town").stderr.contains("can't use the terminal")
    write_file("town/plan.csv", "shopping list")
    expect run_command("town") == CommandResult {
      exit_code: 1,
      stderr: "codeplan: plan.csv, line 1: There's no column called name.\n",
    }
  })
}

test "a file that can't be read isn't taken for a missing one" with scenarios {
  in_town(() => {
    name = each("field.csv", "plan.csv", "pool.txt", "changes.csv")
    scenarios.main_host().edit_disk(disk => disk.denied = ["town/{name}"])
    result = run_command("town")
    expect result.exit_code == 1 and result.stderr.contains(name)
  })
}

test "commas separate the codes in pool.txt, which is only read at the start" with scenarios {
  in_town(() => {
    write_file("town/pool.txt", "0-1,007")
    program = start_on("A,0,0,,1,\n")
    for text in ["Free codes: 3 of 3", " 0   unused", " 1   unused", " 7   unused"] {
      expect screen(program).contains(text)
    }

    write_file("town/pool.txt", "5-9")
    expect_notice(program, "5\r", "Code 5 isn't in the pool, 0-1 7.")
    press(program, escape, "q quit")
    press(program, "gs", "Saved")
    expect_jobs("1,A,set code,none,0\n")
  })
}

test "a ditto mark in field.csv hides the rows up to the next one" with scenarios {
  in_town(() => {
    rows = "A,0,0,1,1,,mast\nB,0,0,2,1,,\"\nC,0,0,1,1,A,roof\nD,0,0,3,1,,\"\n"
    write_file("town/field.csv", "{header.trim()},note\n{rows}")
    press(start_command("town", has_terminal: true), "s", "Saved")
    expect_plan("A,0,0,1,1,\nB,0,0,2,1,\n")
  })
}

test "two of field.csv's other columns can't have one name" with scenarios {
  in_town(() => {
    write_file("town/field.csv", "{header.trim()},note,note\nA,0,0,1,1,,x,y\n")
    expect run_command("town") == CommandResult {
      exit_code: 1,
      stderr: "codeplan: field.csv, line 1: This isn't valid CSV: two columns have the same name.\n",
    }
  })
}
