// A field.csv that's replaced while the program is open, and the news of it.
import server/scenarios { write_file }
import ../keyboard { backspace, escape, to_names }
import ../main { in_town }
import ../samples { pair, trio }
import ./steps {
  expect_jobs, expect_notice, no_changes, notice, press, put_field, screen, shows_row, start,
  start_on, town, town_with,
}

test "a save starts the list from a field.csv that was replaced meanwhile" with scenarios {
  in_town(() => {
    program = start()
    press(program, "7\rs", "Saved, with 1 job")
    write_file("town/field.csv", town_with(7))  // The crews have done that job.
    press(program, "us", "Saved, with 1 job in changes.csv. field.csv has changed.")
    expect_jobs("1,Mill,set code,7,1\n")
  })
}

test "c starts the list from a field.csv that was replaced meanwhile" with scenarios {
  in_town(() => {
    program = start()
    write_file("town/field.csv", town_with(7))
    press(program, "c", "Mill: set code 7 → 1")
    expect notice(program) == "field.csv has changed. Press s to write the list from it."
  })
}

test "an antenna that the crews have installed meanwhile keeps its name" with scenarios {
  in_town(() => {
    program = start()
    press(program, "aQuay\rs", "Saved, with 3 jobs")
    write_file("town/field.csv", "{town}Quay,0,0,,1,\n")
    press(program, "{to_names}\r-2\r", "The crews know Quay by that name")
  })
}

test "renaming fails while field.csv has a mistake" with scenarios {
  in_town(() => {
    program = start_on("A,0,0,1,1,\n")
    press(program, "aN\r", "Clashes of N")
    put_field("A,0,0,x,1,\nN,0,0,2,1,\n")
    press(
      program,
      "{to_names}{backspace}M\r",
      "field.csv, line 2: A code is a whole number from 0 to 65535.",
    )

    // The panels show the name as typed until the prompt is closed.
    press(program, escape, "q quit")
    expect shows_row(program, "N 0 0 - 1 -") and not shows_row(program, "M 0 0 - 1 -")
  })
}

test "a refused renaming leaves c or a save to say that field.csv changed" with scenarios {
  in_town(() => {
    program = start_on(trio)
    press(program, "7\raN\rs", "Saved")
    put_field("{trio.replace("A,0,0,1", "A,0,0,7")}N,0,0,,1,\n")
    expect_notice(
      program,
      "{to_names}{backspace}M\r",
      "The crews know N by that name, so it has to keep it.",
    )
    expect not screen(program).contains("as typed")

    press(program, escape, "q quit")
    (key, news) = each(
      ("c", "field.csv has changed. Press s to write the list from it."),
      ("s", "Saved, with 0 jobs in changes.csv. field.csv has changed. 1 antenna has no code."),
    )
    expect_notice(program, key, news)
  })
}

test "an m with nothing to list leaves the save to say that field.csv changed" with scenarios {
  in_town(() => {
    program = start_on(pair)
    put_field("A,0,0,9,1,B\nB,100,0,2,1,A\n")
    expect_notice(program, "9\rm", no_changes)
    expect_notice(program, "s", "Saved, with 0 jobs in changes.csv. field.csv has changed.")
  })
}

test "under m's box, it just says that field.csv has changed" with scenarios {
  in_town(() => {
    program = start_on(trio)
    put_field(trio.replace("A,0,0,1", "A,0,0,9"))
    press(program, "m", "A: code 1 → 9")
    expect notice(program) == "field.csv has changed."
    expect_notice(program, "\r", "Took in 1 change.")
  })
}
