// Ctrl-C and signals, and the work that they set aside.
import sim
import tasks
import server/scenarios { HostProcess, read_file }
import ../keyboard { ctrl_c }
import ../main { in_town }
import ../samples { header, pair }
import ./steps {
  expect_jobs, expect_notice, file_operations, no_changes, notice, one_change, press, put_plan,
  quit, stale, start, start_on, town_with,
}

test "Ctrl-C and signals set unsaved work aside, and the next sitting says so" with scenarios {
  in_town(() => {
    first = start()
    first.type_text("7\r{ctrl_c}")
    expect first.wait_for_exit(5s) == 130

    second = start()
    press(second, "", "Earlier work was set aside in unsaved-1.csv.")
    press(second, "8\r", "(unsaved)")
    second.signal(each(:term, :hup))
    expect second.wait_for_exit(10s) is not none
    expect read_file("town/unsaved-1.csv") == town_with(7)
    expect read_file("town/unsaved-2.csv") == town_with(8)
    expect read_file("town/plan.csv") is none
  })
}

test "the start tells of others' changes, then of a stale list, then of work set aside"
    with scenarios {
  in_town(() => {
    first = start_on(pair)
    press(first, "s", "Saved")
    quit(first)
    for code in [7, 8] {
      program = start_on(pair)
      program.type_text("{code}\r{ctrl_c}")
      expect program.wait_for_exit(5s) == 130
    }

    expect notice(start_on("A,0,0,1,1,B\nB,100,0,5,1,A\n"))
      == "{one_change} {stale} Earlier work was set aside in unsaved-1.csv, unsaved-2.csv."
  })
}

test "work that SIGQUIT sets aside is my own edit once it's renamed plan.csv" with scenarios {
  in_town(() => {
    first = start_on(pair)
    press(first, "7\r", "(unsaved)")
    first.signal(:quit)
    expect first.wait_for_exit(10s) is not none
    kept = "A,0,0,7,1,B\nB,100,0,2,1,A\n"
    expect read_file("town/unsaved-1.csv") == "{header}{kept}"

    put_plan(kept)
    scenarios.main_host().edit_disk(disk => _ = disk.files.swap_remove("town/unsaved-1.csv"))
    second = start_on(pair)
    expect notice(second) == stale
    expect_notice(second, "m", no_changes)
    press(second, "s", "Saved")
    expect_jobs("1,A,set code,1,7\n")
  })
}

test "Ctrl-C sets nothing aside if the work is saved" with scenarios {
  in_town(() => {
    program = start()
    press(program, "7\rs", "Saved")
    program.type_text(ctrl_c)
    expect program.wait_for_exit(5s) == 130 and read_file("town/unsaved-1.csv") is none
  })
}

test "work that can't be set aside is printed" with scenarios {
  in_town(() => {
    program = start()
    scenarios.main_host().edit_disk(disk => disk.free_bytes = 0)
    program.type_text("7\r{ctrl_c}")
    expect program.wait_for_exit(5s) == 130 and program.terminal_output().contains("Mill,0,0,7")
  })
}

type Stop = ctrl_c | interrupt | terminate | hang_up

fn send(program: HostProcess, stop: Stop) {
  match stop {
    :ctrl_c => program.type_text(ctrl_c)
    :interrupt => program.signal(:int)
    :terminate => program.signal(:term)
    :hang_up => program.signal(:hup)
  }
}

// What the planner may be in the middle of. None of them changes the plan.
table Doing      | keys: Str {
  nothing        | ""
  typing         | "9"
  choosing       | "f"
  listing_jobs   | "c"
  listing_others | "m"
  saving         | "s"
  quitting       | "q"
  saving_to_quit | "qs"
}

// More than it takes to read field.csv and set work aside.
const few_operations = 20

// Computing takes no time on this machine, so a file operation is what keeps the program busy. One
// that takes 30 s fails.
const long_while = 29s

// Stops the program a second after it starts doing something. It's held up at each of its file
// operations in turn, and gets the `further` stops meanwhile.
fn expect_work_kept(doing: Doing, stop: Stop, further: [Stop]) {
  operations = if doing is :saving | :saving_to_quit { file_operations } else { few_operations }
  operation = each(1..=operations)
  program = start()
  press(program, "7\r", "(unsaved)")
  (_, held_up) = sim.pause_at_file_operation(
    operation,
    long_while,
    () => {
      program.type_text(doing.keys)
      _ = tasks.sleep(1s)
      send(program, stop)
      expect program.wait_for_exit(1m) is not none
    },
    _ => {
      for again in further {
        _ = tasks.sleep(2s)
        send(program, again)
      }

      _ = tasks.sleep(long_while)
    },
  )

  if operation == operations { expect held_up is none }

  // The edit is either saved or set aside, once.
  expect (read_file("town/unsaved-1.csv") else read_file("town/plan.csv")) == town_with(7)
  expect read_file("town/unsaved-2.csv") is none
}

test "no stop loses work, wherever the program is held up" with scenarios {
  set_time_limit(120s)
  in_town(() => expect_work_kept(each(Doing.all), each(Stop.all), further: []))
}

test "no further stops lose work, before or after the screen closes" with scenarios {
  set_time_limit(120s)
  in_town(() => {
    again = each(Stop.all)
    expect_work_kept(each(:nothing, :listing_jobs), each(Stop.all), further: [again, again])
  })
}
