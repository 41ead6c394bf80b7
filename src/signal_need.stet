// What the outcome of a signal means for one log, whether or not it shares its writer.
import ./report { Report }
import ./writer { Outcome, Writer }

// Why a log needs its writer's signal.
pub data Need {
  // This run has completed a shift.
  has_shifted: Bool,
  // The signal was owed already, before this run.
  is_overdue: Bool,
}

// Reports the outcome, and returns whether it meets the need. If the signal was withheld, the
// caller must have confirmed that the writer has stopped. `is_first` is false if an earlier log has
// reported this same signal.
pub fn Need.conclude(
  self,
  writer: Writer,
  outcome: Outcome,
  is_first: Bool,
  edit report: Report,
) -> Bool {
  match outcome {
    :sent(process) => {
      verb = if is_first { "sent" } else { "shared the" }
      report.say("{verb} {writer.signal_name()} to process {process.pid}")
      true
    }
    :withheld(_) => {
      if @has_shifted { report.say("sent no signal, since the writer isn't running") }

      // A writer that has missed a signal only seems to have stopped if its file was moved away.
      not @is_overdue
    }
  }
}
