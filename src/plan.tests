// Compares the real main with a plain list of files, over generated histories.
import io
import server/scenarios { remove_file, write_file }
import ./scenes { hold_open, kill_run_at, listing, preview, release, rotate, set_policy, with_log }

with scenarios

type Few = Int where 0 <= it <= 4
type Operation = Int where 1 <= it <= 160

type Action =
  | write_and_rotate(kills: Kills)  // Runs are killed at these file operations, and one finishes.
  | keep(Few)
  | compress_from(Few)  // 0 takes the field out of the policy.
  | remove_copy(Few)
  | hold_copy(Few)
  | release

type Kills = List<Operation> where it.size <= 2
type Actions = List<Action> where it.size <= 10

// `files` are the contents at each number, or "-". `held` is that of the copy that's open, and
// `compressed` are those of the copies that have been compressed.
data Model {
  files: List<Text>,
  copies: Int,
  compress_from: Int = 0,
  held: Text? = none,
  compressed: Set<Text> = Set(),
}

fn Model.rotate(edit self) {
  if @files.find("-") is some(gap) { _ = @files.remove(gap) }
  @files.insert(0, "")

  var kept = 0
  for number, edit file in @files {
    if number == 0 or file == "-" { continue }
    kept += 1
    if @held == file { continue }
    if kept > @copies { file = "-" } else if 0 < @compress_from <= number { @compressed.add(file) }
  }
}

fn Model.policy(self) -> Text {
  field = if @compress_from == 0 { "" } else { ", \"compress_from\": {@compress_from}" }
  "\"size\": 1, \"copies\": {@copies}{field}"
}

fn Model.name_at(self, number: Int) -> Text {
  if number == 0 { return "log" }
  if @compressed.has(@files[number]) { "log.{number}.gz" } else { "log.{number}" }
}

fn Model.listing(self) -> List<Text> {
  var listed = List<Text>()
  for number, file in @files {
    if file != "-" { listed.push("{@name_at(number)}={file}") }
  }

  listed
}

// Returns the names that a command's output puts after these words.
fn names_after(words: Str, output: Str) -> List<Text> {
  output.lines().filter_map(line => line.cut_text(words).1.map(name => copy name))
}

test "the files agree with a plain list, however runs are killed" (actions: Actions) {
  set_time_limit(120s)
  with_log(`"size": 1, "copies": 3`, ["", "b", "a"], () => {
    expect rotate().exit_code == 0
    var model = Model { files: ["", "b", "a"], copies: 3 }, open_file: io.File? = none
    for turn, action in actions {
      match action {
        :write_and_rotate(kills) => {
          write_file("logs/app.log", "{turn}")
          model.files[0] = "{turn}"

          // A run that compresses takes several times as many operations.
          stride = if model.compress_from == 0 { 1 } else { 4 }
          for operation in kills { _ = kill_run_at(operation * stride) }
          foretold = preview()
          result = rotate()
          expect (foretold.exit_code, result.exit_code) == (0, 0)
          expect names_after("would delete", foretold.stdout)
            == names_after("deleted", result.stdout)
          expect names_after("would compress", foretold.stdout)
            == names_after(": compressed", result.stdout)
          model.rotate()
        }
        :keep(copies) => {
          model.copies = copies
          set_policy(model.policy())
        }
        :compress_from(number) => {
          model.compress_from = number
          set_policy(model.policy())
        }
        :remove_copy(index) => if (model.files.get(index + 1) else "-") != "-" {
          remove_file("logs/app.{model.name_at(index + 1)}")
          model.files[index + 1] = "-"
        }
        :hold_copy(index) => if model.files.get(index + 1) is some(file) and file != "-" {
          release(open_file.take())
          open_file = hold_open("logs/app.{model.name_at(index + 1)}")
          model.held = file
        }
        :release => {
          release(open_file.take())
          model.held = none
        }
      }

      expect listing().sorted() == model.listing().sorted()
    }
  })
}
