// Works out which renames a rotation still needs, from which file has which number. It uses no
// ports, so the same answer serves a run, a recovery and a preview.
//
// A log's `slots` list the file at each number, or none where a number is free. Number 0 is the log
// itself, and 1 is its newest copy.

// The identity of a file, which a rename keeps. `born` is its creation time in nanoseconds, if the
// disk keeps one, and tells it from a later file that reuses its inode. The device is left out,
// since all the files are in one folder, and a reboot can renumber devices.
pub data FileId { inode: Int, born: Int? = none }

// One rotation, as it's recorded before anything moves: `files[n]` goes from number n to n + 1.
pub data Shift { files: List<FileId> }

pub type Step =
  | move(Size)    // Give the file at this number the next one.
  | unlink(Size)  // Free this number, whose file already has the next one too.

// The steps that a shift still needs, in order, and the slots once they've been taken.
pub data Remainder { steps: List<Step>, slots: List<FileId?> }

// Two numbers are hard links to one file, so its inode couldn't show whether it had moved.
pub data SameFile { first: Size, second: Size }

// A file that isn't part of the shift has a number that the shift needs.
pub data InTheWay { number: Size }

// Starts a rotation. It covers the files up to the first free number, since those after a gap are
// already out of the way.
pub fn Shift.begin(slots: [FileId?]) -> Shift {
  claim if succeeds { result.files.size == (slots.find(none) else slots.size) }
  claim if succeeds { result.has_distinct_files() }
  claim if succeeds {
    result.is_stopped_at(slots, result.files.size) or not slots.has(none)
  }

  claim if fails SameFile { first, second } { first < second and slots[first] == slots[second] }

  var files = List<FileId>(), numbers = Map<FileId, Size>()
  for number, slot in slots {
    invariant files.size == number
    invariant every n in 0..number { slots[n] == files[n] and numbers.get(files[n]) == n }
    invariant every known, n in numbers { n < number and slots[n] == known }

    file = slot else break
    if numbers.get(file) is some(first) { fail SameFile { first, second: number } }
    numbers[file] = number
    files.push(file)
  }

  Shift { files }
}

// Returns what's left to do, given the slots as they're `found` now. It starts from the oldest
// file, and passes over one that has moved already or that somebody has removed.
pub fn Shift.remainder(self, found: [FileId?]) -> Remainder {
  require found.size > @files.size

  // Whatever has happened to the folder, no step overwrites a file or takes its last name.
  claim if succeeds {
    are_safe(found, result.steps) and result.slots == replay(found, result.steps)
  }

  // Each file ends at its own number or the next, so none is lost and none overtakes another.
  claim if succeeds {
    every n in 0..found.size { is_kept(found, result.slots, n) }
  }

  // A file moves only from the number that it had when the shift began, so it can't move twice.
  claim if succeeds {
    every step in result.steps {
      if step is :move(n) { n < @files.size and found[n] == @files[n] }
    }
  }

  // Wherever an earlier run died, every file ends one number above where it began.
  claim every left: Int {
    if @has_distinct_files() and @is_stopped_at(found, left) {
      succeeds and every n in 0..@files.size { result.slots[n + 1] == @files[n] }
    }
  }

  // A file that the earlier run moved isn't moved again.
  claim every left: Int {
    if succeeds and @has_distinct_files() and @is_stopped_at(found, left) {
      every step in result.steps {
        if step is :move(n) { n < left }
      }
    }
  }

  // If this run dies too, between two steps or inside one, it leaves another such set.
  claim every left: Int {
    if succeeds and @has_distinct_files() and @is_stopped_at(found, left) {
      @stays_resumable(found, result.steps) and @is_stopped_at(result.slots, 0)
    }
  }

  // The log's number ends up free if the old log still had it, so a fresh one is called for.
  claim if succeeds and @files.size > 0 and found[0] == @files[0] {
    result.slots[0] is none and result.slots[1] == @files[0]
  }

  var slots = copy found, steps = List<Step>()
  for number in reverse 0..@files.size {
    invariant slots.size == found.size and every n in 0..number { slots[n] == found[n] }
    invariant are_safe(found, steps) and slots == replay(found, steps)

    invariant every left: Int {
      if @has_distinct_files() and @is_stopped_at(found, left) {
        (every n in min(number, left)..@files.size { slots[n + 1] == @files[n] })
          and (number == 0 or number > left or slots[number] is none)
      }
    }

    invariant every left: Int {
      if @has_distinct_files() and @is_stopped_at(found, left) { @stays_resumable(found, steps) }
    }

    file = slots[number] else continue
    if slots[number + 1] == file {
      steps.push(:unlink(number))
      slots[number] = none
    } else if file == @files[number] {
      if slots[number + 1] is not none { fail InTheWay { number: number + 1 } }
      steps.push(:move(number))
      slots[number + 1] = file
      slots[number] = none
    }
  }

  Remainder { steps, slots }
}

// A run that dies between two moves leaves a set that `remainder` is proved to complete.
pub proof fn each_move_can_be_resumed(shift: Shift, slots: [FileId?], left: Size) {
  require left > 0, shift.is_stopped_at(slots, left)

  claim shift.is_stopped_at(after_step(slots, :move(left - 1)), left - 1)
}

// So does one that dies after a hard link. The log moves by one, and so does every file on a disk
// that has no exclusive rename.
pub proof fn each_link_can_be_resumed(shift: Shift, slots: [FileId?], left: Size) {
  require left > 0, shift.is_stopped_at(slots, left)

  claim shift.is_stopped_at(after_link(slots, left - 1), left - 1)
}

// So does one that dies after it has removed the old name of a file that had both.
pub proof fn each_unlink_can_be_resumed(shift: Shift, slots: [FileId?], left: Size, number: Size) {
  require shift.has_distinct_files(), shift.is_stopped_at(slots, left)
  require number < shift.files.size, slots[number] is not none, slots[number] == slots[number + 1]

  claim shift.is_stopped_at(after_step(slots, :unlink(number)), left)
}

// Once every file has moved, the log's name may be free, still be linked to the old log, or have
// been given to a fresh one. Whichever it is, the next run succeeds and moves nothing.
pub proof fn replacing_the_log_can_be_resumed(shift: Shift, before: [FileId?], after: [FileId?]) {
  require shift.is_stopped_at(before, 0)
  require after.size == before.size, every n in 1..before.size { after[n] == before[n] }

  claim shift.is_stopped_at(after, 0)
}

spec fn Shift.has_distinct_files(self) -> Bool {
  every a in 0..@files.size {
    every b in 0..a { @files[a] != @files[b] }
  }
}

// Whether `slots` are as a run leaves them if it dies with `left` files still to move. The last one
// that moved may have kept its old name too, and once the log has moved, anything may have its
// name.
spec fn Shift.is_stopped_at(self, slots: [FileId?], left: Int) -> Bool {
  0 <= left <= @files.size < slots.size
    and (every n in 0..left { slots[n] == @files[n] })
    and (every n in left..@files.size { slots[n + 1] == @files[n] })
    and (left == 0 or slots[left] is none or (left < @files.size and slots[left] == @files[left]))
}

// Whether the file that had number n, if any, has that number or the next `after` a change.
spec fn is_kept(before: [FileId?], after: [FileId?], n: Int) -> Bool {
  if not (0 <= n < before.size == after.size) { return false }
  before[n] is none or after[n] == before[n] or (n + 1 < after.size and after[n + 1] == before[n])
}

// What one step does to the slots, as a rename or an unlink would, safe or not.
spec fn after_step(slots: [FileId?], step: Step) -> [FileId?] {
  claim result.size == slots.size

  range_list(0, slots.size).map(at => match step {
    :move(n) => if at == n { none } else if at == n + 1 { slots[n] } else { slots[at] }
    :unlink(n) => if at == n { none } else { slots[at] }
  })
}

// The slots once the file at this number has the next one too.
spec fn after_link(slots: [FileId?], number: Int) -> [FileId?] {
  claim result.size == slots.size

  range_list(0, slots.size)
    .map(at => if at > 0 and at - 1 == number { slots[at - 1] } else { slots[at] })
}

// Whether the slots are a stopping point after each step, and also after a link that starts a move.
spec fn Shift.stays_resumable(self, slots: [FileId?], steps: [Step]) -> Bool {
  last = steps.last() else return true
  earlier = steps[..steps.size - 1]
  before = replay(slots, earlier)
  @stays_resumable(slots, earlier) and @is_resumable_step(before, last)
}

spec fn Shift.is_resumable_step(self, before: [FileId?], step: Step) -> Bool {
  match step {
    :move(n) =>
      @is_stopped_at(after_link(before, n), n) and @is_stopped_at(after_step(before, step), n)
    :unlink(n) => @is_stopped_at(after_step(before, step), n)
  }
}

spec fn replay(slots: [FileId?], steps: [Step]) -> [FileId?] {
  claim result.size == slots.size

  last = steps.last() else return slots
  after_step(replay(slots, steps[..steps.size - 1]), last)
}

// Whether each move is to a free number, and each unlink leaves its file another name.
spec fn are_safe(slots: [FileId?], steps: [Step]) -> Bool {
  last = steps.last() else return true
  earlier = steps[..steps.size - 1]
  before = replay(slots, earlier)
  are_safe(slots, earlier) and match last {
    :move(n) => n + 1 < before.size and before[n + 1] is none
    :unlink(n) => n + 1 < before.size and before[n + 1] == before[n]
  }
}
