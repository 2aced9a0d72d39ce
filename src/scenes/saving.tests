// Saving: what it warns of, and what happens if it fails or meets another planner's save.
import sim
import server/scenarios { becomes_true, read_file, start_command, write_file }
import ../keyboard { backspace, left }
import ../main { in_town }
import ../samples { pair }
import ./steps {
  expect_jobs, expect_notice, expect_plan, file_operations, notice, one_change, press, put_field,
  put_plan, quit, screen, start, start_on, town, town_with, try_to_save,
}

test "discarded work leaves no trace" with scenarios {
  in_town(() => {
    program = start()
    quit(program, "7\rqd")
    expect read_file("town/plan.csv") is none
  })
}

test "it saves however the folder's name is written" with scenarios {
  in_town(() => {
    program = start_command(each("town/", "town/.", "./town", "/here/town"), has_terminal: true)
    press(program, "7\rs", "Saved, with 1 job")
  })
}

// Warnings.

test "each way of saving leaves each of its warnings in sight" with scenarios {
  in_town(() => {
    program = start()
    (edits, warning) = each(
      ("{left}9\r", "Clashes remain in phase 1."),
      ("{backspace}\r", "1 antenna has no code."),
      ("7\r", "field.csv has changed."),
    )
    if warning.starts_with("field.csv") { write_file("town/field.csv", town_with(8)) }

    is_quitting = each(false, true)
    program.type_text(if is_quitting { "{edits}qs" } else { "{edits}s" })
    if is_quitting { expect program.wait_for_exit(5s) == 0 }
    press(program, "", warning)
  })
}

test "each save warns of an antenna that someone else put up" with scenarios {
  in_town(() => {
    put_plan("A,0,0,1,1,\n")
    program = start_on("A,0,0,1,1,N\nN,50,50,7,1,A\n")
    for _ in 0..2 {
      press(program, "u", "nothing to undo")  // This replaces the last notice.
      expect_notice(
        program,
        "s",
        "Saved, with 2 jobs in changes.csv. The list removes 1 antenna: N.",
      )
    }
  })
}

test "a save on the way out names three removals, and counts the rest" with scenarios {
  in_town(() => {
    program = start_on("A,0,0,1,2,\nB,0,0,2,1,\nC,0,0,3,1,\nD,0,0,4,1,\nE,0,0,5,1,\n")
    quit(program, "xxxx{backspace}\rqs")
    expect program.terminal_output()
      .trim_end()
      .ends_with(
        "Saved, with 5 jobs in changes.csv. The list removes 4 antennas: B, C, D and 1 more. 1 antenna has no code."
      )
    expect screen(program).starts_with("Saved")
  })
}

test "removals come after a change of field.csv, and before the other warnings" with scenarios {
  in_town(() => {
    program = start()
    (count, changes, removals) = each(
      (0, "1 change", ""),
      (2, "3 changes", " The list removes 2 antennas: N0, N1."),
      (3, "4 changes", " The list removes 3 antennas: N0, N1, N2."),
      (5, "6 changes", " The list removes 5 antennas: N0, N1, N2 and 2 more."),
    )
    others = List.filled_by(count, at => "N{at},0,0,,1,\n").join("")
    write_file("town/field.csv", "{town_with(7)}{others}")
    press(program, "aQuay\rs", "Saved")
    expect notice(program).ends_with(
      "changes.csv. field.csv has changed. field.csv has {changes} by others. Press m.{removals} Clashes remain in phase 1. 1 antenna has no code."
    )
  })
}

// Saves that fail.

test "a save that fails says so, doesn't quit, and can be tried again" with scenarios {
  in_town(() => {
    program = start()
    scenarios.main_host().edit_disk(disk => disk.free_bytes = 0)
    press(program, "7\rqs", "Not saved")
    scenarios.main_host().edit_disk(disk => disk.free_bytes = 1 << 20)
    press(program, "s", "Saved, with 1 job")
  })
}

test "after half a save, undoing the edit leaves work to be saved" with scenarios {
  in_town(() => {
    program = start()
    scenarios.main_host().edit_disk(disk => disk.denied = ["town/changes.csv"])
    press(program, "7\rs", "Not saved")
    expect read_file("town/plan.csv") == town_with(7)
    press(program, "uq", "Save before quitting?")

    scenarios.main_host().edit_disk(disk => disk.denied = [])
    quit(program, "s")
    expect read_file("town/plan.csv") == town
  })
}

test "a mistake that reaches field.csv holds back the list, but not the plan" with scenarios {
  in_town(() => {
    program = start()
    write_file("town/field.csv", "{town}Quay,0,0")
    press(program, "7\rc", "field.csv, line 4:")
    expect not screen(program).contains("Change list")
    press(program, "s", "Not saved: field.csv, line 4:")
    expect read_file("town/plan.csv") == town_with(7) and read_file("town/changes.csv") is none

    write_file("town/field.csv", town)
    press(program, "s", "Saved, with 1 job")
  })
}

test "discarding after half a save leaves the plan that it wrote" with scenarios {
  in_town(() => {
    program = start_on(pair)
    put_field("{pair}C,0,0\n")
    press(program, "7\rqs", "Not saved")
    expect notice(program).starts_with("Not saved: field.csv, line 4:")
    quit(program, "qd")
    expect_plan("A,0,0,7,1,B\nB,100,0,2,1,A\n")
    expect read_file("town/changes.csv") is none
  })
}

// Two planners.

test "someone else's save stays, however often I try to save" with scenarios {
  in_town(() => {
    program = start()
    if each(false, true) { press(program, "6\rs", "Saved") }
    write_file("town/plan.csv", town_with(8))
    write_file("town/changes.csv", "their list")

    scenarios.main_host().edit_disk(disk => disk.denied = ["town/unsaved-1.csv"])
    press(program, "7\rs", "Not saved")
    expect not notice(program).contains("Yours is in")
    scenarios.main_host().edit_disk(disk => disk.denied = [])
    press(program, "s", "Yours is in unsaved-1.csv.")
    press(program, "qs", "Yours is in unsaved-2.csv.")
    expect read_file("town/plan.csv") == town_with(8)
    expect read_file("town/changes.csv") == "their list"
    expect read_file("town/unsaved-2.csv") == town_with(7)
  })
}

test "my save replaces someone else's that changed just the base" with scenarios {
  in_town(() => {
    first = start_on(pair)
    press(first, "9\rs", "Saved")
    theirs = "A,0,0,4,1,B\nB,100,0,2,1,A\n"
    second = start_on(theirs)
    expect_notice(second, "m\r", "Kept yours in 1 conflict.")
    press(second, "s", "Saved")
    quit(second)

    expect_notice(
      first,
      "s",
      "Saved, with 1 job in changes.csv. field.csv has changed. {one_change}",
    )
    press(start_on(theirs), "m", "A: code 1 → 4; yours is 9")
  })
}

test "of two planners who save at once, one wins and the other's work is set aside" with scenarios {
  in_town(() => {
    (first, second) = (start(), start())
    first.type_text("7\rs")
    second.type_text("8\rs")
    expect becomes_true(5s, () => read_file("town/unsaved-1.csv") is not none)

    (kept, lost, loser) = if read_file("town/plan.csv") == town_with(7) {
      (7, 8, second)
    } else {
      (8, 7, first)
    }

    press(loser, "", "someone else changed plan.csv. Yours is in unsaved-1.csv.")
    expect read_file("town/plan.csv") == town_with(kept)
    expect read_file("town/unsaved-1.csv") == town_with(lost)
    expect becomes_true(
      5s,
      () => read_file("town/changes.csv")?.ends_with("set code,1,{kept}\n") == true,
    )
  })
}

test "however two saves overlap, the list is that of the plan that stays" with scenarios {
  set_time_limit(120s)
  in_town(() => {
    if each(false, true) { write_file("town/plan.csv", town) }
    slow = start()
    (slow_code, quick_code) = (each(1, 7), each(1, 8))  // 1 is no edit.
    operation = each(1..=file_operations)
    (slow_saved, quick_saved) = sim.pause_at_file_operation(
      operation,
      3s,
      () => try_to_save(slow, "{slow_code}\r"),
      _ => try_to_save(start(), "{quick_code}\r"),
    )

    if operation == file_operations { expect quick_saved is none }
    expect slow_saved or quick_saved == true
    code = [slow_code, quick_code].first_where(
      code => read_file("town/plan.csv") == town_with(code)
    ) else panic("plan.csv is neither planner's")
    expect_jobs(if code == 1 { "" } else { "1,Mill,set code,1,{code}\n" })
  })
}

test "whoever wins when two saves overlap, others' changes are taken in or warned of"
    with scenarios {
  set_time_limit(120s)
  in_town(() => {
    slow = start()
    press(slow, "7\rs", "Saved")
    theirs = "Mill,0,0,1,1,Dock\nDock,700,0,1,1,Mill\n"
    put_field(theirs)
    press(slow, "m\r", "Took in 1 change.")
    _ = sim.pause_at_file_operation(
      each(1..=file_operations),
      3s,
      () => try_to_save(slow),
      _ => try_to_save(start(), "8\r"),
    )

    is_taken_in = read_file("town/plan.csv")?.contains("Dock,700") == true
    expect notice(start_on(theirs)).contains("1 change by others") != is_taken_in
  })
}
