fn explain_under_both_limits(size: Int, age: Duration) -> Text {
  Reading { size, age, limits: Limits { size: 1024, age: 24h } }.explain()
}

test explain_under_both_limits {
  1024, 1h     => "due: its size of 1,024 bytes has reached 1,024 bytes"
  1, 24h       => "due: its age of 1d has reached 1d"
  2000, 36h    => "due: its size of 2,000 bytes has reached 1,024 bytes, and its age of 1d12h has reached 1d"
  1, 24h - 1us => "not due: its size of 1 byte is under 1,024 bytes, and its age of 23h59m59s is under 1d"
  0, 9000h     => "not due: it's empty"
}

test "a limit that isn't set is never reached, or mentioned" {
  expect Reading { size: 1 << 60, age: 0s, limits: Limits { age: 1m } }.explain()
    == "not due: its age of 0s is under 1m"
  expect Reading { size: 5, age: 9000h, limits: Limits { size: 6 } }.explain()
    == "not due: its size of 5 bytes is under 6 bytes"
}
