// Runs many edits in one go. A script has one on each line, as on the command line but with no
// image.
import ./commands { Refused }
import ./name { NewName }
import ./power { PowerCut }
import ./progress { Progress }
import ./store { Damaged, Store }

// The lines before this one have been carried out.
pub data CutAtLine { line_number: Int }

const byte_order_mark = "\u{feff}"

pub fn run(edit flash: Store, script: [u8], edit progress: Progress)
    fails Refused | CutAtLine | Damaged {
  var rest = script.strip_prefix(byte_order_mark) else script, line_number = 0
  while not rest.is_empty() {
    line_number += 1
    progress.begin_line(flash.chip.change_count())
    {
      (line, after) = cut_line(rest)
      run_line(edit flash, line)
      rest = after
    } catch failure {
      match failure {
        Refused(refused) => fail Refused { message: "line {line_number}: {refused.message}" }
        PowerCut(_) => fail CutAtLine { line_number }
        Damaged(damaged) => fail damaged
      }
    }
  }
}

// Returns the first line without its end, and all that follows it.
fn cut_line(script: [u8]) -> ([u8], [u8]) {
  (start, after) = script.cut('\n')
  line = if after is none { start } else { start.strip_suffix("\r") else start }
  if line.has('\r') {
    fail Refused { message: "it has a carriage return with no newline after it" }
  }

  rest = after
    else fail Refused { message: "it has no newline, so the script may have been cut short" }
  (line, rest)
}

fn run_line(edit flash: Store, line: [u8]) {
  if line.trim_start().starts_with("#") { return }
  text = line.utf8() else fail Refused { message: "it isn't UTF-8" }
  if text.is_blank() { return }

  words = text.words().map(word => "{word}")
  match words {
    ["set", record, field, value] => commands.set(edit flash, record, field, value)
    ["add", record, field] => commands.add(edit flash, record, field, "1")
    ["add", record, field, amount] => commands.add(edit flash, record, field, amount)
    ["create", record, ..] => {
      name = NewName.of(record) else fail Refused { message: "{record} can't be a record's name" }
      commands.create(edit flash, name, words[2..])
    }
    ["alter", record, ..] => commands.alter(edit flash, record, words[2..])
    ["remove", record] => commands.remove(edit flash, record)
    ["reset", record, ..] => commands.reset(edit flash, record, words[2..])
    else => fail Refused {
      message: "expected set RECORD FIELD VALUE, add RECORD FIELD [AMOUNT], create RECORD FIELDS"
        + ", alter RECORD CHANGES, remove RECORD or reset RECORD [FIELDS]",
    }
  }
}
