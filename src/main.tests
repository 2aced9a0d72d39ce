// These tests run the real main on a simulated machine.
import server/scenarios {
  CommandResult, HostProcess, read_file, run_command, start_command, write_file,
}
import ./keyboard { backspace, down, escape, right, to_names }
import ./samples { pair, trio }
import ./scenes/steps {
  expect_jobs, expect_notice, expect_plan, no_changes, notice, press, put_field, quit, screen,
  shows_row, start, start_on, town, town_with,
}

// Runs a scene. The program is only started by its steps.
pub fn in_town(scene: fn()) {
  scenarios.run(main, autostart: false, files: [("town/field.csv", town)], scene)
}

test "it shows the folder's table until q" with scenarios {
  in_town(() => {
    program = start()
    quit(program, "uq")  // The warning that there's nothing to undo doesn't stay behind.
    expect screen(program).is_blank()
  })
}

test "it says why it can't start" with scenarios {
  in_town(() => {
    expect run_command("").exit_code == 2
    expect run_command("town").stderr.contains("can't use the terminal")
    write_file("town/plan.csv", "shopping list")
    expect run_command("town") == CommandResult {
      exit_code: 1,
      stderr: "codeplan: plan.csv, line 1: There's no column called name.\n",
    }
  })
}

test "the change list lasts from one sitting to the next" with scenarios {
  in_town(() => {
    first = start()
    press(first, "7\rq", "Save before quitting?")
    quit(first, "s")
    press(start(), "n8\rs", "Saved, with 1 job in changes.csv.")
    expect_jobs("1,Mill,set code,1,8\n")
    expect read_file("town/field.csv") == town
  })
}

test "a change list that doesn't match is pointed out, and s writes it" with scenarios {
  in_town(() => {
    write_file("town/plan.csv", town_with(7))
    program = start()
    press(program, "", "changes.csv doesn't match the plan.")
    press(program, "s", "Saved, with 1 job")
    expect notice(start()) == ""
  })
}

test "a file that can't be read isn't taken for a missing one" with scenarios {
  in_town(() => {
    name = each("field.csv", "plan.csv", "pool.txt", "changes.csv")
    scenarios.main_host().edit_disk(disk => disk.denied = ["town/{name}"])
    result = run_command("town")
    expect result.exit_code == 1 and result.stderr.contains(name)
  })
}

test "a save starts the list from a field.csv that was replaced meanwhile" with scenarios {
  in_town(() => {
    program = start()
    press(program, "7\rs", "Saved, with 1 job")
    write_file("town/field.csv", town_with(7))  // The crews have done that job.
    press(program, "us", "Saved, with 1 job in changes.csv. field.csv has changed.")
    expect_jobs("1,Mill,set code,7,1\n")
  })
}

test "c starts the list from a field.csv that was replaced meanwhile" with scenarios {
  in_town(() => {
    program = start()
    write_file("town/field.csv", town_with(7))
    press(program, "c", "Mill: set code 7 → 1")
    expect notice(program) == "field.csv has changed. Press s to write the list from it."
  })
}

test "an antenna that the crews have installed meanwhile keeps its name" with scenarios {
  in_town(() => {
    program = start()
    press(program, "aQuay\rs", "Saved, with 3 jobs")
    write_file("town/field.csv", "{town}Quay,0,0,,1,\n")
    press(program, "{to_names}\r-2\r", "The crews know Quay by that name")
  })
}

const one_sided = "A,0,0,1,1 2,B\nB,100,0,2,2,\n"

test "a link that the field has at one end is added at the other" with scenarios {
  in_town(() => {
    program = start_on(one_sided)
    expect shows_row(program, "A 0 0 1 1-2 B") and shows_row(program, "B 100 0 2 2 A")
    press(program, "s", "Saved")
    expect_plan("A,0,0,1,1 2,B\nB,100,0,2,2,A\n")
    expect_jobs("2,B,add neighbor,,A\n")
  })
}

test "a link that the field has at one end is only dropped there" with scenarios {
  in_town(() => {
    press(start_on(one_sided), "{right}{right}{backspace}\rs", "Saved")
    expect_jobs("1,A,drop neighbor,B,\n")
  })
}

// The crews have removed A, and B has yet to drop it.
const halfway = "B,100,0,2,2,A\n"

test "field.csv may be replaced halfway through a list" with scenarios {
  in_town(() => {
    var program = start_on("A,0,0,1,1 2,B\nB,100,0,2,2,A\n")
    press(program, "xs", "Saved, with 2 jobs")
    expect_jobs("1,A,remove,E 0 N 0,\n2,B,drop neighbor,A,\n")

    if each(true, false) {
      quit(program)
      program = start_on(halfway)
    } else {
      put_field(halfway)
    }

    press(program, "c", "Change list: 1 job")
    expect screen(program).contains("B: drop neighbor A")
    press(program, "{escape}s", "Saved, with 1 job")
    expect_jobs("2,B,drop neighbor,A,\n")
  })
}

test "a plan can't start from a field.csv that names a missing antenna" with scenarios {
  in_town(() => {
    put_field(halfway)
    expect run_command("town") == CommandResult {
      exit_code: 1,
      stderr: "codeplan: field.csv, line 2: There's no antenna called A.\n",
    }
  })
}

test "renaming fails while field.csv has a mistake" with scenarios {
  in_town(() => {
    program = start_on("A,0,0,1,1,\n")
    press(program, "aN\r", "Clashes of N")
    put_field("A,0,0,x,1,\nN,0,0,2,1,\n")
    press(
      program,
      "{to_names}{backspace}M\r",
      "field.csv, line 2: A code is a whole number from 0 to 65535.",
    )

    // The panels show the name as typed until the prompt is closed.
    press(program, escape, "q quit")
    expect shows_row(program, "N 0 0 - 1 -") and not shows_row(program, "M 0 0 - 1 -")
  })
}

test "an m with nothing to list leaves the save to say that field.csv changed" with scenarios {
  in_town(() => {
    program = start_on(pair)
    put_field("A,0,0,9,1,B\nB,100,0,2,1,A\n")
    expect_notice(program, "9\rm", no_changes)
    expect_notice(program, "s", "Saved, with 0 jobs in changes.csv. field.csv has changed.")
  })
}

test "a refused renaming leaves c or a save to say that field.csv changed" with scenarios {
  in_town(() => {
    program = start_on(trio)
    press(program, "7\raN\rs", "Saved")
    put_field("{trio.replace("A,0,0,1", "A,0,0,7")}N,0,0,,1,\n")
    expect_notice(
      program,
      "{to_names}{backspace}M\r",
      "The crews know N by that name, so it has to keep it.",
    )
    expect not screen(program).contains("as typed")

    press(program, escape, "q quit")
    (key, news) = each(
      ("c", "field.csv has changed. Press s to write the list from it."),
      ("s", "Saved, with 0 jobs in changes.csv. field.csv has changed. 1 antenna has no code."),
    )
    expect_notice(program, key, news)
  })
}

test "under m's box, it just says that field.csv has changed" with scenarios {
  in_town(() => {
    program = start_on(trio)
    put_field(trio.replace("A,0,0,1", "A,0,0,9"))
    press(program, "m", "A: code 1 → 9")
    expect notice(program) == "field.csv has changed."
    expect_notice(program, "\r", "Took in 1 change.")
  })
}

fn start_with_pool(pool: Str, rows: Str) -> HostProcess {
  write_file("town/pool.txt", pool)
  start_on(rows)
}

test "g gives the best free code, and leaves the selection" with scenarios {
  in_town(() => {
    (pool, code) = each(("1-3", 3), ("1-5", 4))
    program = start_with_pool(pool, "A,0,0,1,1,N\nB,900,0,2,1,\nC,5000,0,3,1,\nN,100,0,,1,A\n")
    expect_notice(program, "g", "Coded 1 antenna.")
    expect screen(program).contains("Clashes of A")
    press(program, "s", "Saved")
    expect_jobs("1,N,set code,none,{code}\n")
  })
}

test "g is one edit, however many codes it gives" with scenarios {
  in_town(() => {
    program = start_with_pool("1-2", "A,0,0,1,1,N\nB,9000,0,2,1,M\nN,100,0,,1,A\nM,8900,0,,1,B\n")
    expect_notice(program, "g", "Coded 2 antennas.")
    expect shows_row(program, "N 100 0 2 1 A") and shows_row(program, "M 8900 0 1 1 B")
    expect screen(program).contains("(unsaved)")

    expect_notice(program, "u", "")
    expect shows_row(program, "N 100 0 - 1 A") and shows_row(program, "M 8900 0 - 1 B")
    expect not screen(program).contains("(unsaved)")

    press(program, "r", "(unsaved)")
    expect shows_row(program, "N 100 0 2 1 A") and shows_row(program, "M 8900 0 1 1 B")
  })
}

test "g names the antennas that it leaves, and selects the first" with scenarios {
  in_town(() => {
    blocked = ["P", "Q", "R", "S"].map(name => "{name},100,0,,1,A\n").join("")
    program = start_with_pool("1", "A,0,0,1,1,P Q R S\n{blocked}N,9000,0,,1,\n")
    warning = "No code is free for 4 antennas: P, Q, R and 1 more."
    expect_notice(program, "g", "Coded 1 antenna. {warning}")
    expect shows_row(program, "N 9000 0 1 1 -") and screen(program).contains("Clashes of P")
    expect_notice(program, "g", warning)
    expect_notice(program, "u", "")
    expect shows_row(program, "N 9000 0 - 1 -")
  })
}

test "g only does the phase that the table is narrowed to" with scenarios {
  in_town(() => {
    program = start_with_pool("1-3", "A,0,0,1,1 2,N M\nN,100,0,,1,A\nM,200,0,,2,A\n")
    expect_notice(program, "]]g", "Coded 1 antenna.")
    expect shows_row(program, "M 200 0 2 2 A") and shows_row(program, "(off) N 100 0 - 1 A")
    expect_notice(program, "g", "Every antenna in phase 2 has a code.")
    expect_notice(program, "]g", "Coded 1 antenna.")
    expect shows_row(program, "N 100 0 2 1 A")
  })
}

test "g leaves a code that clashes or is outside the pool, until it's cleared" with scenarios {
  in_town(() => {
    program = start_with_pool("1-3", "A,0,0,1,1,B\nB,100,0,1,1,A\nC,900,0,600,1,\n")
    expect_notice(program, "g", "Every antenna has a code.")
    expect screen(program).contains("neighbor B has 1 too")
    expect not screen(program).contains("(unsaved)")
    expect_notice(program, "{down}{backspace}\rg", "Coded 1 antenna.")
    press(program, "s", "Saved")
    expect_jobs("1,B,set code,1,2\n")
  })
}

test "undoing a g that the crews have done makes no change by others" with scenarios {
  in_town(() => {
    program = start_with_pool("1-3", "A,0,0,,1,\n")
    press(program, "gs", "Saved, with 1 job")
    put_field("A,0,0,1,1,\n")
    press(program, "s", "Saved, with 0 jobs")
    expect_notice(program, "um", no_changes)
  })
}

test "g has nothing to do in an empty folder" with scenarios {
  in_town(() => {
    scenarios.main_host().edit_disk(disk => disk.folders["empty"] = true)
    program = start_command("empty", has_terminal: true)
    press(program, "", "There are no antennas yet")
    expect_notice(program, "g", "Every antenna has a code.")
    quit(program)
  })
}
