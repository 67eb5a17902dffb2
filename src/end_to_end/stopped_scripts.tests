// A script that the disk or a signal stops while it saves has to say how far it got.
import unix
import server/scenarios { CommandResult, run_command, start_command, write_file }
import ./machine { DiskOperation, break_disk, bytes_of, ok, restart_disk, with_watch }

// These tally, patch, rewrite, erase and do nothing. Each edit leaves values that no other does.
const day: List<Text> = [
  "# a day\n",
  "add face steps\n",
  "set face accent 000001\n",
  "\n",
  "set face accent 000001\n",
  "set face accent 000002\n",
  "alter face drop:dark\n",
  "reset face\n",
  "remove face\n",
  "create clock dark:flag\n",
  "# the end\n",
]

fn values_in(image_name: Str) -> Text { ok("show {image_name}").cut_text("erases").0 }

// What "w" would hold after each number of the day's lines, from none to all.
fn values_through_day() -> List<Text> {
  write_file("x", bytes_of("w"))
  var values: List<Text> = [values_in("x")]
  for line in day {
    _ = ok("run x", line)
    values.push(values_in("x"))
  }

  values
}

fn stopped_line(stderr: Str) -> Int {
  rest = stderr.strip_prefix("flashrec: stopped at line ") else panic("no line is named")
  rest.cut(',').0.to_int() else panic("the line has no number")
}

// Starts a script on a disk that takes ten seconds for each sync.
fn start_slowly(arguments: Str, lines: Str) -> scenarios.HostProcess {
  scenarios.set_disk_fault(:slow(10s))
  process = start_command(arguments)
  process.type_text(lines)
  process.close_input()
  process
}

test "a script that the disk stops says at which line" with scenarios {
  with_watch(() => {
    _ = ok("format x")
    _ = ok("create x f s:counter")
    break_disk(:sync, after: 42)
    outcome = run_command("run x", "add f s\n".repeat(100))
    expect outcome.exit_code == 2
    expect outcome.stderr.starts_with(
      `flashrec: stopped at line 41, which may or may not be saved: "x": `
    )
  })
}

test "wherever the disk fails, a script has saved what it says" with scenarios {
  (operation, failing) = (each(0..48), each(DiskOperation.all))
  with_watch(() => {
    values = values_through_day()
    break_disk(failing, after: operation)
    outcome = run_command("run w", day.join(""))
    var allowed = values[day.size..]
    if outcome != CommandResult {} {
      line = stopped_line(outcome.stderr)
      expect outcome.exit_code == 2 and outcome.stderr.contains("may or may not be saved")
      allowed = values[line - 1..=line]

      // The last operation is past the script's end, so all of them have been tried.
      expect operation < 47
    }

    expect allowed.has(values_in("w"))
    restart_disk(operation)
    expect allowed.has(values_in("w"))
  })
}

test "a script that Ctrl-C stops says at which line, even if it's pressed twice" with scenarios {
  with_watch(() => {
    process = start_slowly("run w", "add face steps\n".repeat(8))
    for pause in [42s, 2s] {
      scenarios.wait(pause)
      process.signal(:int)
    }

    expect process.wait_for_exit(10s) == 130
    expect process.stderr() == "flashrec: stopped at line 4, which isn't saved\n"
    expect ok("get w face steps") == "3\n"
  })
}

test "a signal during a line that the power cuts still ends the script" with scenarios {
  with_watch(() => {
    process = start_slowly("run w --cut-after 2", "add face steps\n".repeat(8))
    scenarios.wait(45s)
    process.signal(:term)
    expect process.wait_for_exit(10s) == 143
    expect process.stderr() == "flashrec: stopped at line 3, which isn't saved\n"
    expect ok("get w face steps") == "2\n"
  })
}

test "whenever a signal comes, a script stops promptly and has saved what it says" with scenarios {
  signal = each(unix.SignalKind.int, :term, :hup)

  // The first sync is the folder's, and saving the day takes 20 more.
  syncs = each(0..=20)
  with_watch(() => {
    values = values_through_day()
    process = start_slowly("run w", day.join(""))
    scenarios.wait(10s * syncs + 5s)
    process.signal(signal)

    // No line takes more than three syncs.
    exit_code = process.wait_for_exit(30s)
    restart_disk()
    if syncs == 0 {
      expect (process.stderr(), values_in("w")) == ("", values[0])
    } else if exit_code == 0 {
      expect (process.stderr(), values_in("w")) == ("", values[day.size])
      return
    } else {
      line = stopped_line(process.stderr())
      expect values_in("w") == values[line - 1] and values[line] != values[line - 1]
    }

    expect exit_code == Int(signal.exit_code())
  })
}

test "a single edit that the disk stops names no line" with scenarios {
  with_watch(() => {
    break_disk(:sync, after: 1)
    outcome = run_command("add w face steps")
    expect outcome.exit_code == 2 and outcome.stderr.starts_with(`flashrec: "w": `)
  })
}

test "a signal ends a single edit at once, even while it saves" with scenarios {
  with_watch(() => {
    process = start_slowly("add w face steps", lines: "")
    scenarios.wait(15s)
    process.signal(:int)
    expect process.wait_for_exit(1s) == 130 and process.stderr() == ""
  })
}
