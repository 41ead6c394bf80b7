// Builds slots from inodes, where 0 stands for a free number.
fn slots_of(inodes: [Int]) -> List<FileId?> {
  inodes.map(inode => if inode == 0 { none } else { some(FileId { inode }) })
}

// The log is inode 10, and its copies are 11 and 12.
fn steps_from(inodes: [Int]) -> List<Step> {
  Shift.begin(slots_of([10, 11, 12, 0])).remainder(slots_of(inodes)).steps
}

test "a shift starts from the oldest file" {
  expect steps_from([10, 11, 12, 0]) == [:move(2), :move(1), :move(0)]
}

test "a half-shifted set shows where the last run died" {
  expect steps_from([10, 11, 0, 12]) == [:move(1), :move(0)]
  expect steps_from([10, 0, 11, 12]) == [:move(0)]
  expect steps_from([0, 10, 11, 12]).is_empty()
  expect steps_from([99, 10, 11, 12]).is_empty()
}

test "a file that was left with both names loses the old one" {
  expect steps_from([10, 11, 11, 12]) == [:unlink(1), :move(0)]
  expect steps_from([10, 10, 11, 12]) == [:unlink(0)]
}

test "files that were removed or replaced since the crash are passed over" {
  expect steps_from([10, 11, 0, 0]) == [:move(1), :move(0)]
  expect steps_from([10, 0, 0, 12]) == [:move(0)]
  expect steps_from([99, 11, 0, 12]) == [:move(1)]
}

test "a stranger in the gap stops the shift" {
  expect steps_from([10, 11, 99, 12]) fails InTheWay { number: 2 }
}

test "a new file that reuses an inode isn't taken for the old one" {
  shift = Shift { files: [FileId { inode: 10, born: 1 }] }
  expect shift.remainder([FileId { inode: 10, born: 2 }, none]).steps.is_empty()
}

test "a shift ends at the first gap" {
  slots = slots_of([10, 11, 0, 13, 0])
  expect Shift.begin(slots).remainder(slots).slots == slots_of([0, 10, 11, 13, 0])
}

test "two names for one file are refused" {
  expect Shift.begin(slots_of([10, 11, 12, 11, 0])) fails SameFile { first: 1, second: 3 }
}
