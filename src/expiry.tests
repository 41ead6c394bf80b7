// Returns the surplus numbers of a set with these inodes, where 0 stands for a free number.
fn surplus_numbers(inodes: [Int], copies: Size) -> List<Size> {
  slots = inodes.map(inode => if inode == 0 { none } else { some(FileId { inode }) })
  surplus(slots, copies).map(extra => extra.number)
}

test surplus_numbers {
  [10, 11, 12, 0], 2        => []
  [10, 11, 12, 13, 0], 2    => [3]
  [10, 11, 12, 13, 0], 0    => [1, 2, 3]
  [0, 11, 12, 13, 0], 2     => [3]
  [10, 11, 0, 0, 14, 0], 2  => []
  [10, 11, 0, 13, 14, 0], 2 => [4]
  [10, 0], 0                => []
}
