// The machine that simulates the chip can fail too, by a kill, a power loss or its disk. It can
// also run two commands at once.
import file_details
import io
import server/scenarios { check_all_or_nothing, check_concurrent, read_file_bytes, run_command }
import ./machine {
  DiskOperation, break_disk, mend_disk, ok, on_new_machine, restart_disk, with_watch,
}

const read_all: List<Text> = ["get w face steps", "get w face dark", "get w face accent"]

// With one color patch in a page, each number of earlier colors makes the next a different update.
table Stage    | colors_before: Int {
  in_place     | 0
  blank_spare  | 1
  erased_spare | 3
}

fn set_up(stage: Stage) {
  _ = ok("add w face steps 5")
  for color in 0..stage.colors_before { _ = ok("set w face accent 00001{color}") }
}

test "whatever fails, a color is the old one or the new one" with scenarios {
  stage = each(Stage.all)
  with_watch(() => {
    set_up(stage)
    check_all_or_nothing("set w face accent ff8800", reads: read_all)
  })
}

test "whatever fails, a counter is the old one or the new one" with scenarios {
  amount = each(3, 5000)
  with_watch(() => check_all_or_nothing("add w face steps {amount}", reads: read_all))
}

test "whatever fails, an image or a record is made whole or not at all" with scenarios {
  command = each("format y --blocks 2 --block-size 64", "create x face dark:flag")
  with_watch(() => {
    _ = ok("format x --blocks 2 --block-size 64")
    check_all_or_nothing(command, reads: ["show x", "show y"])
  })
}

test "whatever fails, a record is altered or removed whole or not at all" with scenarios {
  set_time_limit(120s)
  stage = each(Stage.all)
  command = each("remove w face", "alter w face drop:dark rename:steps:dark add:steps:flag")
  with_watch(() => {
    set_up(stage)
    check_all_or_nothing(command, reads: read_all)
  })
}

test "whatever fails, a reset zeroes all of its fields or none" with scenarios {
  set_time_limit(120s)
  stage = each(Stage.all)
  with_watch(() => {
    set_up(stage)
    check_all_or_nothing("reset w face", reads: read_all)
  })
}

test "a record is kept though its image's format stopped before syncing the folder" with scenarios {
  on_new_machine(() => {
    scenarios.set_disk_fault(:error_after(1))
    expect run_command("format w --blocks 2 --block-size 64").exit_code == 2
    scenarios.set_disk_fault(:ok)

    _ = ok("create w face dark:flag")
    restart_disk()
    expect ok("get w face dark") == "off\n"
  })
}

// Between them, these make an image and a record, and then patch, rewrite, erase and cut the power.
const history: List<Text> = [
  "format w --blocks 2 --block-size 64",
  "create w face steps:counter accent:color",
  "run w",
  "run w --cut-after 200",
]

test "what a command reports as saved lasts, wherever the one before it stopped" with scenarios {
  stopped = each(0..history.size)
  (operation, failing) = (each(0..20), each(DiskOperation.all))
  image_name = each("w", "links/w")
  colors = List.filled_by(4, i => "set face accent 00000{i + 1}\n").join("")
  on_new_machine(() => {
    scenarios.main_host().run_function(() => {
      io.make_folders("links")
      file_details.make_symlink("../w", at: "links/w")
    })

    for command in history[..stopped] { _ = ok(command, colors) }
    break_disk(failing, after: operation)
    _ = run_command(history[stopped], colors)
    mend_disk()

    if read_file_bytes("w") is none { _ = ok(history[0]) }
    has_record = ok("show w").starts_with("face")
    _ = ok(if has_record { "add {image_name} face steps" } else { "create {image_name} a b:flag" })
    saved = ok("show w")
    restart_disk()
    expect ok("show w") == saved
  })
}

table Concurrent | arguments: Str {
  add            | "add w face steps 2"
  rewrite        | "set w face accent ff8800"
  alter          | "alter w face drop:steps add:steps:counter"
  remove         | "remove w face"
  reset          | "reset w face"
  show           | "show w"
}

test "two commands at once act as if one ran after the other" with scenarios {
  set_time_limit(120s)
  (first, second) = (each(Concurrent.all), each(Concurrent.all))
  with_watch(() => {
    set_up(:erased_spare)
    check_concurrent(first.arguments, second.arguments, reads: ["show w"])
  })
}
