// What each command does, refuses and prints, with the real main on a simulated machine. Scripts,
// forged images and failures of that machine are tested in end_to_end/.
import server/scenarios { CommandResult, read_file_bytes, run_command, start_command, write_file }
import ./end_to_end/machine { bytes_of, failure, ok, on_new_machine, power_cut, with_watch }

test "values are kept from one run to the next" with scenarios {
  with_watch(() => {
    expect ok("get w face steps") + ok("get w face dark") + ok("get w face accent")
      == "0\noff\n#000000\n"
    for command in ["add w face steps", "add w face steps 500", "set w face dark on"] {
      expect ok(command) == ""
    }

    for color in ["ff8800", "00ff00", "0000FF"] { _ = ok("set w face accent {color}") }
    expect ok("get w face steps") + ok("get w face dark") + ok("get w face accent")
      == "501\non\n#0000ff\n"
  })
}

const refusals: List<(Text, Text)> = [
  ("get w clock steps", "there's no record named clock"),
  ("set w face size 1", "face has no field named size"),
  ("set w face dark 1", "dark is a flag, so it takes on or off"),
  ("set w face accent red", "accent is a color, so it takes six hex digits, as in ff8800"),
  ("set w face steps -1", "steps is a counter, so it takes a number from 0 to 4294967295"),
  ("add w face dark", "dark is a flag, and only a counter can be added to"),
  ("add w face steps -1", "the amount to add has to be a number from 0 to 4294967295"),
  ("add w face steps 4294967295", "steps can't go above 4294967295"),
  ("create w face a:flag", "there's already a record named face"),
  ("create w clock", "a record needs at least one field"),
  ("create w clock a:flag a:color", "two fields are named a"),
  ("create w clock a:text", "a:text should be NAME:counter, NAME:flag or NAME:color"),
  ("create w clock a:color b:color c:color d:color", "clock needs 82 bytes, and a block has 77"),
  ("create w clock a:flag", "the flash is full: its last free block has to stay a spare"),
  ("alter w clock add:a:flag", "there's no record named clock"),
  ("alter w face", "alter needs at least one change"),
  ("alter w face drop:dark drop:dark", "face has no field named dark"),
  ("alter w face rename:size:a", "face has no field named size"),
  ("alter w face rename:dark:dark", "face already has a field named dark"),
  ("alter w face add:dark:flag drop:dark", "face already has a field named dark"),
  ("alter w face drop:steps drop:dark drop:accent", "a record needs at least one field"),
  ("alter w face rename:dark:night", "face needs 78 bytes, and a block has 77"),
  ("remove w clock", "there's no record named clock"),
  ("remove w a/b", "there's no record named a/b"),
  ("reset w clock", "there's no record named clock"),
  ("reset w face steps size", "face has no field named size"),
  ("reset w face a/b steps steps", "face has no field named a/b"),
  ("reset w face steps dark steps", "steps is named twice"),
  ("reset w face dark dark size", "dark is named twice"),
]

test "a request that's refused changes nothing" with scenarios {
  with_watch(() => {
    _ = ok("add w face steps")
    before = bytes_of("w")
    for (command, message) in refusals { expect run_command(command) == failure(1, message) }
    expect bytes_of("w") == before
  })
}

test "a malformed change is refused, along with the good ones" with scenarios {
  malformed = "add add:a add:a:text add::flag add:a:flag:b drop: drop:dark:flag rename:dark"
    + " rename:dark: rename:dark:a/b rename:dark:a:b a:flag add:{"n".repeat(256)}:flag"
  forms = "add:NAME:counter, add:NAME:flag, add:NAME:color, drop:NAME or rename:OLD:NEW"
  with_watch(() => {
    before = bytes_of("w")
    for change in malformed.words() {
      expect run_command("alter w face drop:steps {change}")
        == failure(1, "{change} should be {forms}")
    }

    expect bytes_of("w") == before
  })
}

test "a new name that begins with a dash is refused as any bad name is" with scenarios {
  with_watch(() => {
    _ = ok("format x")
    _ = ok("create x face dark:flag")
    before = bytes_of("x")
    for (arguments, input) in [
      ("create x -- @@ a:flag", ""),
      ("create x -- clock @@:flag", ""),
      ("alter x face add:@@:flag", ""),
      ("alter x face rename:dark:@@ rename:@@:night", ""),
      ("run x", "create @@ a:flag\n"),
    ] {
      bad = run_command(arguments, input)
      expect run_command(arguments.replace("@@", "-h"), input.replace("@@", "-h"))
        == CommandResult { ..bad, stderr: bad.stderr.replace("@@", "-h") }
    }

    expect bytes_of("x") == before
  })
}

test "a file that can't be used is reported" with scenarios {
  with_watch(() => {
    expect run_command("format w") == failure(2, `"w": it already exists`)
    expect run_command("add x face steps") == failure(2, `"x": no such file or folder`)
    expect run_command("format x --blocks 1").exit_code == 2 and read_file_bytes("x") is none

    write_file("x", "not an image, though it's long enough")
    expect run_command("add x face steps") == failure(2, "that file isn't a flash image")
  })
}

test "records are altered and removed with no erase while there are blank blocks" with scenarios {
  on_new_machine(() => {
    _ = ok("format w.img --blocks 10")
    lines = """
      create face steps:counter dark:flag accent:color
      add face steps 12
      set face dark on
      set face accent ff8800
      create draft hands:color laps:counter
      set draft hands 112233
      remove draft
      create draft hands:color
      create winter snow:flag

      """
    expect ok("run w.img", lines) == ""
    expect ok("alter w.img face drop:dark rename:accent:tint add:dark:flag add:accent:color") == ""
    expect ok("remove w.img winter") == ""
    expect run_command("alter w.img face drop:steps add:floors:counter --cut-after 5") == power_cut
    expect ok("show w.img") == """
      draft hands #000000
      face steps 12
      face tint #ff8800
      face dark off
      face accent #000000
      erases: 0 (0 0 0 0 0 0 0 0 0 0)

      """
    expect ok("layout w.img").contains("face: block 5, rewritten 1 time\n")
  })
}

test "an altered record may just fill the smallest block" with scenarios {
  on_new_machine(() => {
    _ = ok("format small.img --blocks 2 --block-size 64")
    lines = """
      create a steps:counter
      alter a add:second_hand:color
      remove a
      create b dark:flag
      alter b drop:dark add:steps:counter
      alter b add:second_hands:color

      """
    expect run_command("run small.img", lines)
      == failure(1, "line 6: b needs 65 bytes, and a block has 64")
  })
}

test "an alter that ends where it began leaves the image, though a step was too large"
    with scenarios {
  with_watch(() => {
    _ = ok("set w face dark on")
    before = bytes_of("w")
    _ = ok("alter w face add:a:color rename:dark:b rename:b:dark drop:a --cut-after 0")
    expect bytes_of("w") == before
  })
}

test "a removed record is unknown, and its name and space can be used again" with scenarios {
  with_watch(() => {
    _ = ok("add w face steps 12")
    expect run_command("remove w face --cut-after 50 --seed 3") == power_cut
    expect ok("get w face steps") == "12\n"

    expect ok("remove w face") == ""
    expect ok("show w") == "erases: 0 (0 0)\n" and ok("layout w") == ""
    for command in ["get w face steps", "set w face dark on", "add w face steps", "remove w face"] {
      expect run_command(command) == failure(1, "there's no record named face")
    }

    _ = ok("create w face steps:counter")
    expect ok("show w") == "face steps 0\nerases: 1 (1 0)\n"
    _ = ok("run w", "remove face\ncreate clock dark:flag\n")
    expect ok("show w") == "clock dark off\nerases: 3 (2 1)\n"
  })
}

test "a reset zeroes the named fields, or all of them" with scenarios {
  on_new_machine(() => {
    _ = ok("format day.img")
    lines = """
      create today steps:counter floors:counter goal:flag accent:color
      create face dark:flag hands:color laps:counter
      add today steps 9412
      add today steps 20
      add today floors 11
      set today goal on
      set today accent ff8800
      set face dark on
      set face hands 112233
      add face laps 40
      reset face
      add face laps 3

      """
    expect ok("run day.img", lines) == ""
    expect run_command("reset day.img today --cut-after 40 --seed 2") == power_cut
    expect ok("reset day.img today goal steps floors") == ""
    expect ok("reset day.img today steps --cut-after 0") == ""
    expect run_command("reset day.img today accent stairs")
      == failure(1, "today has no field named stairs")
    expect run_command("reset day.img winter") == failure(1, "there's no record named winter")
    expect run_command("run day.img", "add today steps 7\nreset today accent accent\n")
      == failure(1, "line 2: accent is named twice")
    expect ok("show day.img") == """
      face dark off
      face hands #000000
      face laps 3
      today steps 0
      today floors 0
      today goal off
      today accent #ff8800
      erases: 0 (0 0 0 0 0 0 0 0)

      """
  })
}

test "the order of a reset's names makes no difference to the image" with scenarios {
  with_watch(() => {
    _ = ok("run w", "add face steps\nset face dark on\nset face accent ff8800\n")
    write_file("x", bytes_of("w"))
    _ = ok("reset w face")
    _ = ok("reset x face {each("steps dark accent", "accent steps dark")}")
    expect bytes_of("x") == bytes_of("w")
  })
}

test "show prints the values and the erase counts" with scenarios {
  with_watch(() => {
    for color in 1..=6 { _ = ok("set w face accent 00000{color}") }
    expect ok("show w") == "face steps 0\nface dark off\nface accent #000006\nerases: 2 (1 1)\n"

    _ = ok("format x --blocks 3")
    expect ok("show x") == "erases: 0 (0 0 0)\n"
    for record in ["b", "a"] { _ = ok("create x {record} seen:flag") }
    expect ok("show x") == "a seen off\nb seen off\nerases: 0 (0 0 0)\n"
  })
}

test "layout shows room moving to the field that used up its own" with scenarios {
  with_watch(() => {
    _ = ok("format x --block-size 100")
    _ = ok("create x face steps:counter accent:color")
    for color in 1..=5 { _ = ok("set x face accent 00000{color}") }
    _ = ok("add x face steps 3")
    expect ok("layout x") == """
      face: block 0, rewritten 0 times
        steps (counter): 27 B, 3/88 tally bits, 0/3 slots
        accent (color): 21 B, 5/6 slots

      """

    _ = ok("set x face accent 000006")
    expect ok("layout x").ends_with("accent (color): 21 B, 6/6 slots, used up\n")

    _ = ok("set x face accent 000007")
    expect ok("layout x") == """
      face: block 1, rewritten 1 time
        steps (counter): 13 B, 0/40 tally bits, 0/1 slots
        accent (color): 35 B, 0/11 slots

      """
  })
}

test "a reader that goes away ends the tool quietly" with scenarios {
  with_watch(() => {
    process = start_command(each("show w", "get w face steps"))
    process.close_output()
    expect process.wait_for_exit(1m) == 141 and process.stderr() == ""
  })
}

test "a cut edit leaves its bits in the image, and the old value" with scenarios {
  with_watch(() => {
    before = bytes_of("w")
    expect run_command("add w face steps --cut-after 0") == power_cut
    expect bytes_of("w") == before

    // This color has 14 zeros, and its mark is one more.
    expect run_command("set w face accent ff8800 --cut-after 14 --seed 5") == power_cut
    expect bytes_of("w") != before and ok("get w face accent") == "#000000\n"

    _ = ok("set w face accent ff8800 --cut-after 1")
    expect ok("get w face accent") == "#ff8800\n"
  })
}

test "each interrupted erase is counted" with scenarios {
  with_watch(() => {
    for color in 1..=3 { _ = ok("set w face accent 00000{color}") }
    for flips in [0, 10, 10, 10] {
      expect run_command("set w face accent 000004 --cut-after {flips}") == power_cut
    }

    expect ok("show w").ends_with("accent #000003\nerases: 3 (3 0)\n")
    _ = ok("set w face accent 000004")
    expect ok("show w").ends_with("accent #000004\nerases: 4 (4 0)\n")
  })
}

test "the smallest chip reaches its highest count, its first erase and a cut" with scenarios {
  on_new_machine(() => {
    expect ok("format tiny.img --blocks 2 --block-size 64") == ""
    lines = """
      create face steps:counter backdrop:color
      set face backdrop 000001
      set face backdrop 000002
      set face backdrop 000003
      set face backdrop #ABCDEF
      set face steps 4294967290
      add face steps 4
      add face steps

      """
    expect ok("run tiny.img", lines) == ""
    expect run_command("add tiny.img face steps") == failure(1, "steps can't go above 4294967295")
    expect ok("get tiny.img face backdrop") == "#abcdef\n"

    dusk = "set face backdrop ffffff\n# dusk\nset face backdrop 000000\nnot a command\n"
    expect run_command("run tiny.img --cut-after 1", dusk)
      == failure(3, "the power was cut at line 3")
    expect ok("layout tiny.img") == """
      face: block 0, rewritten 2 times
        steps (counter): 6 B, 5/8 tally bits, 1/1 slots
        backdrop (color): 4 B, 1/1 slots, used up

      """
    expect run_command("create tiny.img draft dark:flag")
      == failure(1, "the flash is full: its last free block has to stay a spare")
    expect ok("show tiny.img") == "face steps 4294967295\nface backdrop #ffffff\nerases: 1 (1 0)\n"
  })
}
