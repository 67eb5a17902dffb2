// What `run` accepts and refuses, and what it keeps after a power cut.
import server/scenarios { CommandResult, run_command }
import ./machine { bytes_of, failure, ok, on_new_machine, with_watch }

test "a script's lines are carried out in order" with scenarios {
  with_watch(() => {
    _ = ok("format x")
    _ = ok(
      "run x",
      "# a day\r\ncreate f n:counter c:color\n\nadd f n 7\nset f n 2\n add\tf n\nset f c #0a0b0c\n",
    )
    expect ok("show x").starts_with("f n 3\nf c #0a0b0c\n")
  })
}

test "a script's comment may be in Latin-1" with scenarios {
  with_watch(() => {
    expect run_command("run w", concat(["# caf", [0xe9], "\nadd face steps\n"])) == CommandResult {}
    expect ok("get w face steps") == "1\n"
  })
}

test "a script with a mistake changes nothing" with scenarios {
  with_watch(() => {
    before = bytes_of("w")
    expect run_command("run w", "add face steps\nset face dark yes\n")
      == failure(1, "line 2: dark is a flag, so it takes on or off")
    expect run_command("run w", "create a/b c:flag\n")
      == failure(1, "line 1: a/b can't be a record's name")
    expect run_command("run w", [0xff, '\n']) == failure(1, "line 1: it isn't UTF-8")
    expect run_command("run w", "set face dark\n").stderr
      .starts_with("flashrec: line 1: expected set")
    expect bytes_of("w") == before
  })
}

test "a script whose last line has no newline changes nothing" with scenarios {
  with_watch(() => {
    _ = ok("set w face accent ff8800")
    before = bytes_of("w")
    for last in ["reset face", "set face steps 94", "# midni", " "] {
      expect run_command("run w", "add face steps 7\n\n{last}")
        == failure(1, "line 3: it has no newline, so the script may have been cut short")
    }

    expect ok("run w", "") == "" and bytes_of("w") == before
  })
}

test "a script may begin with one byte order mark" with scenarios {
  with_watch(() => {
    _ = ok("run w", "\u{feff}")
    _ = ok("run w", "\u{feff}add face steps\r\n")
    for start in ["\u{feff}\u{feff}", "\n\u{feff}"] {
      expect run_command("run w", "{start}add face steps\n").exit_code == 1
    }

    expect ok("get w face steps") == "1\n"
  })
}

test "a script with a stray carriage return is refused" with scenarios {
  with_watch(() => {
    for lines in ["# day\radd face steps 1\n", "# day\radd face steps 1\r", "#\r", "\r\r\n"] {
      expect run_command("run w", lines)
        == failure(1, "line 1: it has a carriage return with no newline after it")
    }
  })
}

test "a night's scripts are saved whole or refused" with scenarios {
  on_new_machine(() => {
    _ = ok("format night.img")
    lines = "\u{feff}create face steps:counter goal-met:flag accent:color\r\n# day\r\n\r\n"
      + "set face steps 500\r\nset face goal-met on\nset face accent ff8800\r\n"
    expect ok("run night.img", lines) == ""
    for (arguments, input, message) in [
      ("run night.img", "add face steps 7\nreset face", "newline"),
      ("run night.img", "add face steps 7\n\n# midni", "line 3"),
      ("run night.img", "# day\radd face steps 1\r", "carriage return"),
      ("alter night.img face rename:goal-met:--", "", "rename:goal-met:--"),
      ("run night.img", "add face steps 7\ncreate draft -h:counter\n", "line 2"),
    ] {
      outcome = run_command(arguments, input)
      expect (outcome.exit_code, outcome.stdout) == (1, "") and outcome.stderr.contains(message)
    }

    expect ok("show night.img")
      == "face steps 500\nface goal-met on\nface accent #ff8800\nerases: 0 (0 0 0 0 0 0 0 0)\n"
  })
}

test "a cut in a script keeps the lines before it" with scenarios {
  with_watch(() => {
    expect run_command("run w --cut-after 2", "add face steps 2\n".repeat(4))
      == failure(3, "the power was cut at line 3")
    expect ok("get w face steps") == "4\n"
  })
}
