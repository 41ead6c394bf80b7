// Puts into words whatever can go wrong with one log.
import io
import ./drafts { WouldChangeRights }
import ./journal { Unusable }
import ./log_files { BothForms }
import ./plan { Stuck }
import ./writer { Unreachable }

// Call it as `reason(() => fail e)`, since only a closure can carry a failure of several types.
pub fn reason(
  failure: fn() -> Text fails io.Error | Unusable | Stuck | WouldChangeRights | BothForms | Unreachable,
) -> Text {
  failure() catch e {
    match e {
      io.Error(error) => error.unquoted()
      Unusable { reason: why } | Stuck { reason: why } | WouldChangeRights { reason: why } => why
      BothForms { reason: why } | Unreachable { reason: why } => why
    }
  }
}
