import ./chip { Block, Chip }

fn blocks_after(script: [u8]) -> List<Block> {
  var flash = Store.mount(Chip.blank(2, 64))
  run(edit flash, script)
  flash.chip.blocks
}

test "a comment changes nothing, whatever is in it" (comment: List<u8>) {
  line = concat([each("#", " \t#"), comment.filter(byte => byte != '\n'), "\n"])
  expect blocks_after(concat([line, "create f n:counter\n", line, "add f n\n", line]))
    == blocks_after("create f n:counter\nadd f n\n")
}
