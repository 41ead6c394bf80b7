// What a command has to say about one log. Any problem makes the exit code 1.
pub type Report { pub readonly lines: List<Text> = [], pub readonly problems: List<Text> = [] }

pub fn Report.new() -> Report { Report {} }

pub fn Report.of_problem(reason: Str) -> Report { Report { problems: [reason] } }

pub fn Report.say(edit self, line: Str) {
  // That line only comes from `say_rotated`, so a claim on those calls covers it.
  proved require line != "rotated"

  @lines.push(line)
}

pub fn Report.say_rotated(edit self) { @lines.push("rotated") }

pub fn Report.complain(edit self, problem: Str) { @problems.push(problem) }

pub fn Report.append(edit self, later: Report) {
  @lines.extend(later.lines)
  @problems.extend(later.problems)
}
