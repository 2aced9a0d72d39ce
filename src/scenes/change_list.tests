// The change list, also from a field whose links are one-sided or name antennas that are gone.
import server/scenarios { CommandResult, read_file, run_command, write_file }
import ../keyboard { backspace, escape, right }
import ../main { in_town }
import ./steps {
  expect_jobs, expect_plan, notice, press, put_field, quit, screen, shows_row, start, start_on,
  town, town_with,
}

test "the change list lasts from one sitting to the next" with scenarios {
  in_town(() => {
    first = start()
    press(first, "7\rq", "Save before quitting?")
    quit(first, "s")
    press(start(), "n8\rs", "Saved, with 1 job in changes.csv.")
    expect_jobs("1,Mill,set code,1,8\n")
    expect read_file("town/field.csv") == town
  })
}

test "a change list that doesn't match is pointed out, and s writes it" with scenarios {
  in_town(() => {
    write_file("town/plan.csv", town_with(7))
    program = start()
    press(program, "", "changes.csv doesn't match the plan.")
    press(program, "s", "Saved, with 1 job")
    expect notice(start()) == ""
  })
}

const one_sided = "A,0,0,1,1 2,B\nB,100,0,2,2,\n"

test "a link that the field has at one end is added at the other" with scenarios {
  in_town(() => {
    program = start_on(one_sided)
    expect shows_row(program, "A 0 0 1 1-2 B") and shows_row(program, "B 100 0 2 2 A")
    press(program, "s", "Saved")
    expect_plan("A,0,0,1,1 2,B\nB,100,0,2,2,A\n")
    expect_jobs("2,B,add neighbor,,A\n")
  })
}

test "a link that the field has at one end is only dropped there" with scenarios {
  in_town(() => {
    press(start_on(one_sided), "{right}{right}{backspace}\rs", "Saved")
    expect_jobs("1,A,drop neighbor,B,\n")
  })
}

// The crews have removed A, and B has yet to drop it.
const halfway = "B,100,0,2,2,A\n"

test "field.csv may be replaced halfway through a list" with scenarios {
  in_town(() => {
    var program = start_on("A,0,0,1,1 2,B\nB,100,0,2,2,A\n")
    press(program, "xs", "Saved, with 2 jobs")
    expect_jobs("1,A,remove,E 0 N 0,\n2,B,drop neighbor,A,\n")

    if each(true, false) {
      quit(program)
      program = start_on(halfway)
    } else {
      put_field(halfway)
    }

    press(program, "c", "Change list: 1 job")
    expect screen(program).contains("B: drop neighbor A")
    press(program, "{escape}s", "Saved, with 1 job")
    expect_jobs("2,B,drop neighbor,A,\n")
  })
}

test "a plan can't start from a field.csv that names a missing antenna" with scenarios {
  in_town(() => {
    put_field(halfway)
    expect run_command("town") == CommandResult {
      exit_code: 1,
      stderr: "codeplan: field.csv, line 2: There's no antenna called A.\n",
    }
  })
}
