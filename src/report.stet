// What a command has to say about one log. Any problem makes the exit code 1.
pub data Report { lines: List<Text> = [], problems: List<Text> = [] }

pub fn Report.append(edit self, later: Report) {
  @lines.extend(later.lines)
  @problems.extend(later.problems)
}
