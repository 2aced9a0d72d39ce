// Giving the missing codes with g.
import server/scenarios { HostProcess, start_command, write_file }
import ../keyboard { backspace, down }
import ../main { in_town }
import ./steps {
  expect_jobs, expect_notice, no_changes, press, put_field, quit, screen, shows_row, start_on,
}

fn start_with_pool(pool: Str, rows: Str) -> HostProcess {
  write_file("town/pool.txt", pool)
  start_on(rows)
}

test "g gives the best free code, and leaves the selection" with scenarios {
  in_town(() => {
    (pool, code) = each(("1-3", 3), ("1-5", 4))
    program = start_with_pool(pool, "A,0,0,1,1,N\nB,900,0,2,1,\nC,5000,0,3,1,\nN,100,0,,1,A\n")
    expect_notice(program, "g", "Coded 1 antenna.")
    expect screen(program).contains("Clashes of A")
    press(program, "s", "Saved")
    expect_jobs("1,N,set code,none,{code}\n")
  })
}

test "g is one edit, however many codes it gives" with scenarios {
  in_town(() => {
    program = start_with_pool("1-2", "A,0,0,1,1,N\nB,9000,0,2,1,M\nN,100,0,,1,A\nM,8900,0,,1,B\n")
    expect_notice(program, "g", "Coded 2 antennas.")
    expect shows_row(program, "N 100 0 2 1 A") and shows_row(program, "M 8900 0 1 1 B")
    expect screen(program).contains("(unsaved)")

    expect_notice(program, "u", "")
    expect shows_row(program, "N 100 0 - 1 A") and shows_row(program, "M 8900 0 - 1 B")
    expect not screen(program).contains("(unsaved)")

    press(program, "r", "(unsaved)")
    expect shows_row(program, "N 100 0 2 1 A") and shows_row(program, "M 8900 0 1 1 B")
  })
}

test "g names the antennas that it leaves, and selects the first" with scenarios {
  in_town(() => {
    blocked = ["P", "Q", "R", "S"].map(name => "{name},100,0,,1,A\n").join("")
    program = start_with_pool("1", "A,0,0,1,1,P Q R S\n{blocked}N,9000,0,,1,\n")
    warning = "No code is free for 4 antennas: P, Q, R and 1 more."
    expect_notice(program, "g", "Coded 1 antenna. {warning}")
    expect shows_row(program, "N 9000 0 1 1 -") and screen(program).contains("Clashes of P")
    expect_notice(program, "g", warning)
    expect_notice(program, "u", "")
    expect shows_row(program, "N 9000 0 - 1 -")
  })
}

test "g only does the phase that the table is narrowed to" with scenarios {
  in_town(() => {
    program = start_with_pool("1-3", "A,0,0,1,1 2,N M\nN,100,0,,1,A\nM,200,0,,2,A\n")
    expect_notice(program, "]]g", "Coded 1 antenna.")
    expect shows_row(program, "M 200 0 2 2 A") and shows_row(program, "(off) N 100 0 - 1 A")
    expect_notice(program, "g", "Every antenna in phase 2 has a code.")
    expect_notice(program, "]g", "Coded 1 antenna.")
    expect shows_row(program, "N 100 0 2 1 A")
  })
}

test "g leaves a code that clashes or is outside the pool, until it's cleared" with scenarios {
  in_town(() => {
    program = start_with_pool("1-3", "A,0,0,1,1,B\nB,100,0,1,1,A\nC,900,0,600,1,\n")
    expect_notice(program, "g", "Every antenna has a code.")
    expect screen(program).contains("neighbor B has 1 too")
    expect not screen(program).contains("(unsaved)")
    expect_notice(program, "{down}{backspace}\rg", "Coded 1 antenna.")
    press(program, "s", "Saved")
    expect_jobs("1,B,set code,1,2\n")
  })
}

test "undoing a g that the crews have done makes no change by others" with scenarios {
  in_town(() => {
    program = start_with_pool("1-3", "A,0,0,,1,\n")
    press(program, "gs", "Saved, with 1 job")
    put_field("A,0,0,1,1,\n")
    press(program, "s", "Saved, with 0 jobs")
    expect_notice(program, "um", no_changes)
  })
}

test "g has nothing to do in an empty folder" with scenarios {
  in_town(() => {
    scenarios.main_host().edit_disk(disk => disk.folders["empty"] = true)
    program = start_command("empty", has_terminal: true)
    press(program, "", "There are no antennas yet")
    expect_notice(program, "g", "Every antenna has a code.")
    quit(program)
  })
}
