// Decides whether a log is due, and says why.

// A log is due when it reaches either limit.
pub data Limits { size: Int? = none, age: Duration? = none }

// A log as it was measured, beside its limits.
pub data Reading { size: Int, age: Duration, limits: Limits }

pub fn Reading.is_due(self) -> Bool {
  claim if @size > 0 {
    result
      == ((@limits.size is some(size) and @size >= size)
        or (@limits.age is some(age) and @age >= age))
  }

  // A quiet spell never pushes copies out with empty ones.
  claim if @size == 0 { not result }

  @size > 0 and @comparisons().any(comparison => comparison.is_reached)
}

// Names the limits that make the log due, or else says how far it is from each.
pub fn Reading.explain(self) -> Text {
  if @size == 0 { return "not due: it's empty" }
  is_due = @is_due()
  reasons = @comparisons().filter(comparison => comparison.is_reached == is_due)
  "{if is_due { "due" } else { "not due" }}: {reasons.map(reason => reason.text()).join(", and ")}"
}

data Comparison { subject: Text, is_reached: Bool, limit: Text }

fn Reading.comparisons(self) -> List<Comparison> {
  var comparisons = List<Comparison>()
  if @limits.size is some(limit) {
    comparisons.push(Comparison {
      subject: "its size of {size_text(@size)}",
      is_reached: @size >= limit,
      limit: size_text(limit),
    })
  }

  if @limits.age is some(limit) {
    comparisons.push(Comparison {
      subject: "its age of {age_text(@age)}",
      is_reached: @age >= limit,
      limit: age_text(limit),
    })
  }

  comparisons
}

fn Comparison.text(self) -> Text {
  "{@subject} {if @is_reached { "has reached" } else { "is under" }} {@limit}"
}

fn size_text(bytes: Int) -> Text {
  if bytes == 1 { "1 byte" } else { "{bytes.with_commas()} bytes" }
}

// Writes an age as a policy would, such as 1d12h, to the whole second.
fn age_text(age: Duration) -> Text {
  var text = "", seconds = age.seconds()
  for (unit, length) in [('d', 86_400), ('h', 3600), ('m', 60), ('s', 1)] {
    if seconds >= length { text.add("{seconds / length}{unit}") }
    seconds %= length
  }

  if text.is_empty() { "0s" } else { text }
}
