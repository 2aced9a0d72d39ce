// Changes by others: the base that they're told by, and taking them in with m.
import server/scenarios { HostProcess, read_file, write_file }
import ../keyboard { down }
import ../main { in_town }
import ../samples { header, pair, trio }
import ./steps {
  expect_jobs, expect_notice, expect_plan, no_changes, notice, one_change, press, put_field,
  put_plan, quit, screen, stale, start_on,
}

// The base.

test "the start and each save warn of a change by others, until it's taken in" with scenarios {
  in_town(() => {
    var program = start_on(pair)
    press(program, "9\rs", "Saved")
    quit(program)

    theirs = "A,0,0,1,1,B\nB,100,0,2,1,A N\nN,200,0,9,1,B\n"
    program = start_on(theirs)
    expect notice(program) == "{one_change} {stale}"
    expect_notice(
      program,
      "s",
      "Saved, with 3 jobs in changes.csv. {one_change} The list removes 1 antenna: N.",
    )
    quit(program)

    program = start_on(theirs)
    expect notice(program) == one_change
    press(program, "m", "N: added")
    expect_notice(program, "\r", "Took in 1 change. Clashes remain in phase 1.")
    press(program, down, "confused by A and N")
    press(program, "s", "Saved")
    expect_plan(theirs.replace("A,0,0,1", "A,0,0,9"))
    expect_jobs("1,A,set code,1,9\n")
  })
}

test "a job that the crews have done is in the base from the next start or save" with scenarios {
  in_town(() => {
    var program = start_on(pair)
    press(program, "9\rs", "Saved")
    done = "A,0,0,9,1,B\nB,100,0,2,1,A\n"
    is_restarted = each(true, false)
    if is_restarted {
      quit(program)
      program = start_on(done)
      expect notice(program) == stale
    } else {
      put_field(done)
      expect_notice(program, "s", "Saved, with 0 jobs in changes.csv. field.csv has changed.")
    }

    // Undoing an ordinary edit leaves the base alone.
    keys = if is_restarted { "1\r" } else { each("1\r", "u") }
    expect_notice(program, "{keys}s", "Saved, with 1 job in changes.csv.")
    expect_jobs("1,A,set code,9,1\n")
    quit(program)
    expect notice(start_on(done)) == ""
  })
}

test "an edit of plan.csv by hand is mine, and a new column in field.csv is nothing"
    with scenarios {
  in_town(() => {
    first = start_on(pair)
    press(first, "s", "Saved")
    quit(first)
    put_plan("A,0,0,9,1,\n")
    second = start_on(pair)
    expect notice(second) == stale
    write_file("town/field.csv", "{header}{pair}".replace("\n", ",mast\n"))
    expect_notice(second, "s", "Saved, with 3 jobs in changes.csv. The list removes 1 antenna: B.")
  })
}

test "where no base is kept, it's field.csv as it is at the start" with scenarios {
  in_town(() => {
    put_plan("A,0,0,1,1-8,\n")
    expect_notice(start_on("A,0,0,2,1-8,\nN,50,50,7,1,\n"), "m", no_changes)
  })
}

// Taking changes in.

test "others' values are taken in, mine wins a conflict, and u undoes it all" with scenarios {
  in_town(() => {
    program = start_on(pair)
    theirs = "A,50,0,4,1,B\nB,100,0,600,1 2,A\n"
    put_field(theirs)
    press(program, "9\rm", "4 changes by others")
    expect screen(program)
        .lines()
        .first_where(line => line.contains("→"))
        ?.contains("A: code 1 → 4; yours is 9")
      == true
    expect_notice(program, "\r", "Took in 3 changes. Kept yours in 1 conflict.")
    expect_notice(program, "s", "Saved, with 1 job in changes.csv.")
    expect_plan("A,50,0,9,1,B\nB,100,0,600,1 2,A\n")
    expect_jobs("1,A,set code,4,9\n")
    expect notice(start_on(theirs)) == ""

    warning = "field.csv has 4 changes by others. Press m."
    expect_notice(program, "us", "Saved, with 4 jobs in changes.csv. {warning}")
    expect_plan("A,0,0,9,1,B\nB,100,0,2,1,A\n")
    expect notice(start_on(theirs)) == warning
  })
}

test "an antenna that others removed goes, unless I've changed it" with scenarios {
  in_town(() => {
    program = start_on(pair)
    put_field("A,0,0,1,1,B\n")
    if each(false, true) {
      expect_notice(program, "{down}5\rm\r", "Kept yours in 1 conflict.")
      press(program, "s", "Saved")
      expect_plan("A,0,0,1,1,B\nB,100,0,5,1,A\n")
    } else {
      expect_notice(program, "m\r", "Took in 1 change.")
      press(program, "s", "Saved")
      expect_plan("A,0,0,1,1,\n")
      expect_jobs("1,A,drop neighbor,B,\n")
    }
  })
}

test "a link that others listed at one end is taken in at both" with scenarios {
  in_town(() => {
    program = start_on("{pair}C,200,0,3,1,\n")
    put_field("A,0,0,1,1,\nB,100,0,2,1,C\nC,200,0,3,1,\n")
    expect_notice(program, "m\r", "Took in 2 changes.")
    press(program, "s", "Saved")
    expect_plan("A,0,0,1,1,\nB,100,0,2,1,C\nC,200,0,3,1,B\n")
    expect_jobs("1,C,add neighbor,,B\n")
  })
}

test "taking in only conflicts leaves the plan, but is an edit" with scenarios {
  in_town(() => {
    program = start_on(pair)
    press(program, "aN\r5\r/B\rxs", "Saved")
    mine = read_file("town/plan.csv")
    theirs = "A,0,0,1,1,B\nB,100,0,3,1,A\nN,0,0,6,1,\n"
    put_field(theirs)
    expect_notice(program, "m\r", "Kept yours in 2 conflicts.")
    expect screen(program).contains("(unsaved)")
    expect_notice(program, "m", no_changes)
    press(program, "s", "Saved")
    expect read_file("town/plan.csv") == mine and notice(start_on(theirs)) == ""
  })
}

test "Enter takes in the field.csv that was shown, and not a later one" with scenarios {
  in_town(() => {
    program = start_on(pair)
    put_field("A,0,0,4,1,B\nB,100,0,2,1,A\n")
    press(program, "m", "A: code 1 → 4")
    put_field("A,0,0,4,1,B\nB,100,0,5,1,A\n")
    expect_notice(program, "\r", "Took in 1 change.")
    press(program, "s", "field.csv has changed. field.csv has 1 change")
    expect_plan("A,0,0,4,1,B\nB,100,0,2,1,A\n")
    expect_jobs("1,B,set code,5,2\n")
  })
}

test "m fails while field.csv has a mistake" with scenarios {
  in_town(() => {
    program = start_on(pair)
    put_field("A,0,0,x,1,\n")
    expect_notice(program, "m", "field.csv, line 2: A code is a whole number from 0 to 65535.")
  })
}

// Links to an antenna that I removed.

const linked_trio = "A,0,0,1,1,B C\nB,100,0,2,1,A\nC,900,0,1,1,A\n"
const two_jobs = "Saved, with 2 jobs in changes.csv."
const removes_c = "The list removes 1 antenna: C."

// Removes C, and saves once others have linked it to A.
fn remove_what_others_link() -> HostProcess {
  program = start_on(trio)
  press(program, "/C\rx", "Removed C")
  put_field(linked_trio)
  expect_notice(program, "s", "{two_jobs} field.csv has changed. {one_change} {removes_c}")
  program
}

test "undoing a removal doesn't drop others' link without a warning" with scenarios {
  in_town(() => {
    program = remove_what_others_link()
    expect_notice(program, "us", "{two_jobs} {one_change}")
    expect_notice(program, "m\r", "Took in 1 change. Clashes remain in phase 1.")
    press(program, "s", "Saved")
    expect_plan(linked_trio)
    expect_jobs("")
  })
}

test "a new link to an antenna that I removed is a conflict, and my removal stays" with scenarios {
  in_town(() => {
    program = remove_what_others_link()
    (rows, line) = each(
      (linked_trio, "C: link to A added; you removed it"),
      (linked_trio.replace("900,0,1,1,A", "900,0,1,1,"), "C: link to A added; you removed it"),
      (linked_trio.replace("900,0,1", "900,0,4"), "C: code 1 → 4, link to A added; you removed it"),
    )
    put_field(rows)
    press(program, "m", line)
    expect_notice(program, "\r", "Kept yours in 1 conflict.")
    expect_notice(program, "s", "{two_jobs} {removes_c}")
  })
}

test "a link that was dropped from an antenna that I removed is no change" with scenarios {
  in_town(() => {
    program = start_on(linked_trio)
    press(program, "/C\rx", "Removed C")
    put_field(trio)
    expect_notice(program, "m", no_changes)
  })
}
