import ./preview { SignalLine }
import ./shared_signal { Waiting }

// What a command has to say about one log. Any problem makes the exit code 1.
pub data Report {
  lines: List<Text> = [],
  problems: List<Text> = [],
  // The log doesn't exist, and no rotation of it is under way.
  is_missing: Bool = false,
  // A run has rotated the log or found no need to, so its copies may be compressed.
  is_past_rotation: Bool = false,
  // The log needs a signal that it shares with others.
  waiting: Waiting? = none,
  // A preview has found that the log would need a signal.
  signal_line: SignalLine? = none,
}
