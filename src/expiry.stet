// Decides which copies are more than the policy keeps.
import ./shift { FileId }

// A copy that the policy no longer keeps. It's deleted once nobody is writing to it.
pub data Surplus { number: Size, file: FileId } where number > 0

// Returns the surplus copies, newest first. It counts copies and ignores their numbers, so a gap in
// the numbers doesn't cost a copy.
pub fn surplus(slots: [FileId?], copies: Size) -> List<Surplus> {
  claim every extra in result { extra.is_surplus_in(slots, copies) }

  // Exactly as many go as there are too many, and none is listed twice.
  claim result.size == max(copies_before(slots, slots.size) - copies, 0)
  claim every at in 1..result.size { result[at - 1].number < result[at].number }

  var extras = List<Surplus>(), newer = 0
  for number in 1..slots.size {
    file = slots[number] else continue
    if newer >= copies { extras.push(Surplus { number, file }) }
    newer += 1
  }

  extras
}

// Returns a file that has more than one number, if there is one.
pub fn repeated_file(slots: [FileId?]) -> FileId? {
  claim (result is none) == are_distinct(slots)

  var seen = Set<FileId>()
  for number, slot in slots {
    invariant every known: FileId { seen.has(known) == slots[..number].has(known) }

    file = slot else continue
    if seen.has(file) { return file }
    seen.add(file)
  }

  none
}

pub spec fn are_distinct(slots: [FileId?]) -> Bool {
  every a in 0..slots.size {
    every b in 0..a { slots[a] is none or slots[a] != slots[b] }
  }
}

// A copy is given up only if enough newer ones exist, and the log itself never is.
pub spec fn Surplus.is_surplus_in(self, slots: [FileId?], copies: Int) -> Bool {
  0 < @number < slots.size and slots[@number] == @file and copies_before(slots, @number) >= copies
}

// How many copies have a lower number than this.
spec fn copies_before(slots: [FileId?], number: Int) -> Int {
  if 1 <= number <= slots.size { slots[1..number].count(slot => slot is not none) } else { 0 }
}
