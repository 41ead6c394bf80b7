// What the real main does while another process holds a log's lock.
import io
import server/scenarios { main_host, read_file, start_command, write_file }
import ./scenes { log_contents, rotate, says, set_policies, with_log }

with scenarios

// Runs a scene in which app.log and then web.log have journals and are due. The first has a
// surplus copy.
fn with_two_logs(scene: fn()) {
  paths: List<Str> = ["logs/app.log", "logs/web.log"]
  with_log("", ["", "b", "c"], () => {
    set_policies(paths, `"size": 1, "copies": 2`)
    expect rotate() == says([])
    set_policies(paths, `"size": 1, "copies": 1`)
    for path in paths { write_file(path, "a") }
    scene()
  })
}

fn while_locked(names: [Str], is_shared: Bool, scene: fn()) {
  var locks = main_host().run_function(() => names.map(name => {
    io.lock("logs/.{name}.rotate/", shared: is_shared) catch e { panic("{e}") }
  }))

  scene()
  main_host().run_function(() => locks.clear())
}

test "one held lock doesn't stall the next log" {
  with_two_logs(() => while_locked(["app.log"], false, () => {
    expect start_command("run policy.json").wait_for_exit(11s) == 1
    expect log_contents() == ["a", "b", "c"]
    expect read_file("logs/web.log.1") == "a"
  }))
}
