// Tries something at each of a run's file operations in turn.
import sim
import server/scenarios { CommandResult }
import ./scenes { kill_run_at, killed, rotate }

// Where a scene stops its run: just before this file operation, counted from 1.
pub type Stop {
  pub readonly operation: Int,
  pub readonly was_reached: Bool = false,
  operations_taken: Int = 0,
}

// Counts the run's file operations, and then runs the test once for each, and once more with a stop
// that comes too late. The scene has to call `kill_run` or `pause_run` once. Any `each` has to come
// before this.
pub fn sweep(scene: concurrent fn(edit Stop)) {
  counted = sim.in_own_run(() => {
    var never_reached = Stop { operation: Int.max_value() }
    scene(edit never_reached)
    "{never_reached.operations_taken}".into_bytes()
  })

  total = counted.utf8_lossy().to_int() else panic("it's a count")
  var stop = Stop { operation: each(1..=total + 1) }
  scene(edit stop)

  // So no operation was left out.
  expect total > 0 and stop.was_reached == (stop.operation <= total)
}

// Starts a run, and kills it at this stop. Returns its exit code.
pub fn Stop.kill_run(edit self) -> Int? {
  before = sim.file_operations()
  exit_code = kill_run_at(@operation)
  @note(before, exit_code == killed)
  exit_code
}

// Has a run wait at this stop for `meddle`. Returns both results, or none for `meddle` if the run
// ended first.
pub fn Stop.pause_run<T>(edit self, meddle: concurrent fn() -> T) -> (CommandResult, T?) {
  before = sim.file_operations()
  (result, meddled) = sim.pause_at_file_operation(@operation, 1m, rotate, _ => meddle())
  @note(before, meddled is not none)
  (result, meddled)
}

fn Stop.note(edit self, operations_before: Int, was_reached: Bool) {
  @operations_taken = sim.file_operations() - operations_before
  @was_reached = was_reached
}
