// A path such as logs/*.log is only ever a name, so its logs would grow unnoticed.
import io
import ./policy { Policy }
import ./report { Report }

// Adds an error if the log's own name would be a pattern to a shell, and the log or its folder is
// missing. A log doesn't count as missing while a rotation of it is under way.
pub fn check(log: Policy, is_missing: Bool, edit report: Report) {
  has_wildcard = log.name.bytes.any(byte => byte is '*' | '?' | '[')
  if has_wildcard and (is_missing or lacks_folder(log)) {
    report.complain("it doesn't exist, and wildcards aren't supported, so list each log")
  }
}

// A folder that can't be examined has had its own error.
fn lacks_folder(log: Policy) -> Bool {
  not (io.exists(log.folder) catch _ { true })
}
