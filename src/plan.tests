// Compares the real main with a plain list of files, over generated histories.
import io
import server/scenarios { main_host, remove_file, write_file }
import ./scenes { kill_run_at, log_contents, path_at, preview, rotate, set_policy, with_log }

with scenarios

type Few = Int where 0 <= it <= 4
type Operation = Int where 1 <= it <= 160

type Action =
  | write_and_rotate(kills: Kills)  // Runs are killed at these file operations, and one finishes.
  | keep(Few)
  | remove_copy(Few)
  | hold_copy(Few)
  | release

type Kills = List<Operation> where it.size <= 2
type Actions = List<Action> where it.size <= 10

// `files` are the contents at each number, or "-". `held` is that of the copy that's open.
data Model { files: List<Text>, copies: Int, held: Text? = none }

fn Model.rotate(edit self) {
  if @files.find("-") is some(gap) { _ = @files.remove(gap) }
  @files.insert(0, "")

  var kept = 0
  for edit file in @files[1..] {
    if file == "-" { continue }
    kept += 1
    if kept > @copies and @held != file { file = "-" }
  }
}

fn Model.contents(self) -> List<Text> {
  copy @files[..(@files.find_last_where(file => file != "-") else 0) + 1]
}

// Returns the names that a command's output puts after these words.
fn names_after(words: Str, output: Str) -> List<Text> {
  output.lines().filter_map(line => line.cut_text(words).1.map(name => copy name))
}

test "the files agree with a plain list, however runs are killed" (actions: Actions) {
  set_time_limit(120s)
  with_log(`"size": 1, "copies": 3`, ["", "b", "a"], () => {
    expect rotate().exit_code == 0
    var model = Model { files: ["", "b", "a"], copies: 3 }, open_file: io.File? = none
    for turn, action in actions {
      match action {
        :write_and_rotate(kills) => {
          write_file("logs/app.log", "{turn}")
          model.files[0] = "{turn}"
          for operation in kills { kill_run_at(operation) }
          foretold = preview()
          result = rotate()
          expect (foretold.exit_code, result.exit_code) == (0, 0)
          expect names_after("would delete", foretold.stdout)
            == names_after("deleted", result.stdout)
          model.rotate()
        }
        :keep(copies) => {
          set_policy("\"size\": 1, \"copies\": {copies}")
          model.copies = copies
        }
        :remove_copy(index) => if (model.files.get(index + 1) else "-") != "-" {
          remove_file(path_at(index + 1).display())
          model.files[index + 1] = "-"
        }
        :hold_copy(index) => if model.files.get(index + 1) is some(file) and file != "-" {
          main_host().run_function(() => {
            open_file = io.open_to_write(path_at(index + 1)) catch e { panic("{e}") }
          })

          model.held = file
        }
        :release => {
          main_host().run_function(() => { _ = open_file.take() })
          model.held = none
        }
      }

      expect log_contents() == model.contents()
    }
  })
}
