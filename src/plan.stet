// Decides what to do with one log. A run carries the plan out, and a preview prints it.
import ./due
import ./expiry { Surplus }
import ./journal { Record }
import ./log_files { LogFiles }
import ./policy { Policy }
import ./shift { FileId, InTheWay, Remainder, SameFile, Shift, Step }

pub type Status =
  | missing
  | measured(due.Reading)
  | interrupted  // An earlier run's rotation has to be completed, and no other is begun.

pub data Plan {
  shift: Shift?,
  steps: List<Step>,
  // The slots, and the copies to delete, once those steps have been taken.
  slots: List<FileId?>,
  surplus: List<Surplus>,
  needs_signal: Bool,
}

// The files are in a state that only the administrator can sort out.
pub data Stuck { reason: Text }

// Measures the log, and plans a rotation if it's due.
pub fn Plan.decide(log: Policy, files: LogFiles, record: Record, now: Moment) -> (Status, Plan) {
  claim never uses files except [files.read]

  // An interrupted shift is never dropped or replaced by another.
  claim if succeeds and record.shift is not none { result.1.shift == record.shift }

  // Any other is begun exactly when the log is due.
  claim if succeeds and record.shift is none {
    if result.0 is :measured(measured) and measured.is_due() {
      last Shift.begin returned begun and result.1.shift == begun
    } else {
      result.1.shift is none
    }
  }

  // It's measured against this log's own limits.
  claim if succeeds and result.0 is :measured(measured) { measured.limits == log.limits }

  status = if record.shift is none { measure(log, files, record, now) } else { :interrupted }
  is_due = status is :measured(reading) and reading.is_due()
  (status, Plan.make(log, files, record, if is_due { begin_shift(files) } else { record.shift }))
}

// Plans what's left of this shift, if there is one, and the deletions that follow it.
pub fn Plan.make(log: Policy, files: LogFiles, record: Record, shift: Shift?) -> Plan {
  claim never uses files except [files.read]
  claim if succeeds { result.shift == shift }

  // The steps are the ones that this shift still needs, given the files that were found.
  claim if succeeds {
    last LogFiles.survey returned listed
      and last Shift.remainder(planned, listed) returned rest
      and planned.files == (result.shift?.files else [])
      and result.steps == rest.steps
      and result.slots == rest.slots
  }

  // Copies are counted as they'll be after those steps, against this log's policy.
  claim if succeeds {
    every extra in result.surplus { extra.is_surplus_in(result.slots, log.copies) }
  }

  claim if succeeds { expiry.are_distinct(result.slots) }
  claim if succeeds {
    result.needs_signal == (result.shift is not none or record.owes_signal)
  }

  moving = shift else Shift { files: [] }

  // A shift fills the first gap, which joins the files after it to the set.
  found = files.survey(max(record.reach, moving.files.size + 1))
  Remainder { steps, slots } = moving.remainder(found) catch InTheWay { number } {
    fail Stuck { reason: "{files.name_at(number)} is in the way of a shift, so move it elsewhere" }
  }

  // Two names for one file would count as two copies, and cost a real one.
  if expiry.repeated_file(slots) is some(file) {
    first = found.find(file) else panic("a shift only moves files that were found")
    fail same_file(files, first, found.find_last_where(slot => slot == file) else first)
  }

  surplus = expiry.surplus(slots, log.copies)
  Plan { shift, steps, slots, surplus, needs_signal: shift is not none or record.owes_signal }
}

pub fn Plan.highest_number(self) -> Size { @slots.find_last_where(slot => slot is not none) else 0 }

pub fn Plan.needs_fresh_log(self) -> Bool { @shift is not none and @slots is [none, some(_), ..] }

// Whether there's a shift, and the log that it began with is copy 1 once the steps have been taken.
pub fn Plan.rotates_log(self) -> Bool {
  @shift is some(begun)
    and begun.files is [old_log, ..]
    and @slots is [_, some(first), ..]
    and first == old_log
}

// Returns the numbers of the copies that should be compressed, highest first, as they'll be after
// the shift. Some may be compressed already.
pub fn Plan.numbers_to_compress(self, log: Policy) -> List<Size> {
  claim every number in result { log.compress_from is some(lowest) and number >= lowest }

  first = log.compress_from else return []
  end = @surplus.first()?.number else @slots.size
  var numbers = List<Size>()
  for number in reverse first..end {
    if @slots[number] is not none { numbers.push(number) }
  }

  numbers
}

fn measure(log: Policy, files: LogFiles, record: Record, now: Moment) -> Status {
  claim if succeeds and result is :measured(reading) { reading.limits == log.limits }

  found = files.find(0) else return :missing
  age = now - record.start_of(found.id, now).at
  :measured(due.Reading { size: found.size, age, limits: log.limits })
}

fn begin_shift(files: LogFiles) -> Shift {
  Shift.begin(files.survey(0)) catch SameFile { first, second } {
    fail same_file(files, first, second)
  }
}

fn same_file(files: LogFiles, first: Int, second: Int) -> Stuck {
  Stuck {
    reason: "{files.name_at(first)} and {files.name_at(second)} are one file, so remove a name",
  }
}

// Says why the log is due or isn't, or where the last run died.
pub fn Plan.explain(self, status: Status, files: LogFiles) -> Text {
  if @shift is not none and not @rotates_log() {
    return "interrupted: the file being rotated has been replaced or removed"
  }

  match status {
    :missing => "not due: it doesn't exist"
    :measured(reading) => reading.explain()
    :interrupted => "interrupted: the last run stopped {@stopping_point(files)}"
  }
}

fn Plan.stopping_point(self, files: LogFiles) -> Text {
  match @steps.first() {
    some(:move(n)) => "before moving {files.name_at(n)} to {files.next_name(n)}"
    some(:unlink(n)) if n > 0 => "while moving {files.name_at(n)} to {files.next_name(n)}"
    else => if @needs_fresh_log() { "before creating a fresh log" } else { "after the shift" }
  }
}
