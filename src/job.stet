// What one run of the program is to do to a store, which is a single edit or a script of them.
import ./commands { Refused }
import ./name { NewName }
import ./power { PowerCut }
import ./progress { Progress }
import ./script { CutAtLine }
import ./store { Damaged, Store }

pub type Job =
  | create(record: NewName, fields: [Text])
  | alter(record: Str, changes: [Text])
  | remove(record: Str)
  | set(record: Str, field: Str, value: Str)
  | add(record: Str, field: Str, amount: Str)
  | reset(record: Str, fields: [Text])
  | script(lines: [u8])

pub fn Job.is_script(self) -> Bool { self is :script(_) }

// Each of these leaves work on the chip that has to be saved.
pub type Ending = finished | edit_cut(PowerCut) | script_cut(CutAtLine)

// Only a script has lines to note in `progress`.
pub fn Job.carry_out(self, edit flash: Store, edit progress: Progress) -> Ending
    fails Refused | Damaged {
  claim if succeeds and result is :finished and @is_script() { script.run returned _ }

  {
    match self {
      :create(record, fields) => commands.create(edit flash, record, fields)
      :alter(record, changes) => commands.alter(edit flash, record, changes)
      :remove(record) => commands.remove(edit flash, record)
      :set(record, field, value) => commands.set(edit flash, record, field, value)
      :add(record, field, amount) => commands.add(edit flash, record, field, amount)
      :reset(record, fields) => commands.reset(edit flash, record, fields)
      :script(lines) => script.run(edit flash, lines, edit progress)
    }
  } catch failure {
    match failure {
      PowerCut(cut) => return :edit_cut(cut)
      CutAtLine(cut) => return :script_cut(cut)
      Refused(refused) => fail refused
      Damaged(damaged) => fail damaged
    }
  }

  :finished
}
