// These tests run the real main on a fake terminal. Time is simulated, so waiting takes no time.
import file_details
import sockets { FakeSignals }
import system { FakeDisk, FakeEnv, FakeLog, FakeStdin, FakeStdout }
import unix { FakeTerminal }
import ./samples

fn disk_with_example() -> FakeDisk {
  var disk = FakeDisk.new()
  disk.files["my.table"] = samples.thermostat_text().into_bytes()
  disk
}

with Env = FakeEnv { vars: Map(), arguments: ["my.table"] },
  Fs, Disk, FileInfo, FileControl = disk_with_example(),
  Log = FakeLog.new(),
  Signals = FakeSignals.new(),
  Stdin = FakeStdin { input: [], stays_open: true },
  Stdout, Console = FakeStdout.new(),
  Terminal = FakeTerminal.new()

test "q quits, and the terminal is put back" {
  // If the q were lost, the program would rightly keep running.
  run_as_written()
  Stdin.after(2s, "q")
  expect main() == 0 and Terminal.mode is :normal
  expect Stdout.out.contains("cooldown")
}

test "Ctrl-C isn't a success" {
  run_as_written()
  Stdin.after(1s, "\x03")
  expect main() == 130
}

test "the terminal is put back after SIGTERM" {
  run_as_written()  // If the signal were lost, the program would rightly keep running.
  Signals.after(1s, :term)
  _ = main()
  expect Terminal.mode is :normal and Signals.exit_signal == :term
}

test "it says so if there's no terminal" {
  Terminal.attached = false
  expect main() == 1 and Log.lines.any(line => line.contains("can't use the terminal"))
}

test "a file that isn't a table is left alone, and the mistake is reported" {
  run_as_written()
  Fs.files["my.table"] = copy "state idle\n  timer: idle".bytes
  expect main() == 1 and Fs.files["my.table"] == "state idle\n  timer: idle"
  expect Log.lines == ["everystate: line 2: there's no event called 'timer'"]
}

test "a table that's only looked at isn't rewritten" {
  run_as_written()
  Fs.files["my.table"] = copy "state   idle".bytes
  Stdin.after(1s, "jk\tq")
  expect main() == 0 and Fs.files["my.table"] == "state   idle"
}

test "a new table is saved, even if the program is interrupted at once" {
  run_as_written()
  Fs.files.clear()
  Stdin.after(1s, "etimer\ri" + each("q", "\x03"))
  _ = main()
  expect Fs.files["my.table"] == "events timer\nstartup idle\n\nstate idle\n  timer: ignore\n"
}

test "a table that can't be saved is printed at the end" {
  run_as_written()
  Fs.free_bytes = 0
  Stdin.after(1s, "x")
  Stdin.after(2s, "q")
  expect main() == 1 and Fs.files["my.table"] == samples.thermostat_text()
  expect Stdout.out.contains("NOT SAVED") and Stdout.out.contains("state idle\n  cold: ?\n")
  expect Fs.files.keys() == ["my.table"]
  expect Log.lines.any(
    line => line.contains(
      "A recovery file can't be written either: \"my.table.recovered\": the disk is full"
    )
  )
}

test "unsaved edits are printed however the program ends" {
  run_as_written()
  Fs.free_bytes = 0
  Stdin.after(1s, "x")
  match each("interrupt", "signal", "no more keys", "broken terminal") {
    "interrupt" => Stdin.after(2s, "\x03")
    "signal" => Signals.after(2s, each(:term, :hup))
    "no more keys" => Stdin.stays_open = false
    else => {
      Terminal.set_input_mode.answer_next(:done(:normal))
      Terminal.set_input_mode.answer_next(:failed(:other))
      Stdin.after(2s, "q")
    }
  }

  expect main() == 1 and Stdout.out.contains("state idle\n  cold: ?\n")
}

test "a table opens even if its recovery file can't be looked for" {
  run_as_written()
  Fs.denied = ["my.table.recovered"]
  Stdin.after(1s, "q")
  expect main() == 0 and not Stdout.out.contains("recovered")
}

test "the first recovery file is found even in a folder that can't be listed" {
  run_as_written()
  Env.arguments = ["shut/my.table"]
  for name in ["my.table", "my.table.recovered"] { Fs.files["shut/{name}"] = copy "state a".bytes }
  file_details.chmod("shut", 0o300)
  expect io.list_names("shut") fails io.Error { reason: :denied, .. }
  Stdin.after(1s, "q")
  expect main() == 0 and Stdout.out.contains("found my.table.recovered, which")
}

test "a file that can't be read isn't taken for a new table" {
  run_as_written()
  (contents, message) = each(
    (concat([[0xff], "state idle"]), "can't read the table"),
    (List<u8>(), "the table has no state line"),
  )
  Fs.files["my.table"] = contents
  Stdin.after(1s, "etimer\rq")
  expect main() == 1 and Fs.files["my.table"] == contents
  expect Log.lines.any(line => line.contains(message))
}

test "disk faults never damage the file, or pass for someone else's edit" {
  var (machine, saver) = saving.load("my.table")
  var versions: List<Text> = [samples.thermostat_text()]
  simulate(
    () => for event in 0..3 {
      machine.set_cell(0, event, :empty)
      versions.push(table_file.write(machine))
      saver.save("my.table", machine) catch problem {
        expect not "{problem.message}".contains("someone else")
      }

      expect versions.any(version => Fs.files["my.table"] == version)
    }
  )
}

test "t saves tests of the table as it is now, over any earlier ones" {
  run_as_written()
  Fs.files["my.table"] = copy "events timer\nstate idle".bytes
  Stdin.after(1s, "t")
  Stdin.after(2s, "itq")
  expect main() == 0 and Stdout.out.contains("saved 1 test of 1 reachable cell in tests.csv")
  expect Fs.files["tests.csv"]
    == "test,step,event,cell,state\n1,0,,startup,idle\n1,1,timer,ignored,idle\n"
}

test "tests are never saved over the table" {
  run_as_written()
  Env.arguments = ["my.table", "--tests", "my.table"]
  Stdin.after(1s, "t")
  Stdin.after(2s, "q")
  expect main() == 0 and Stdout.out.contains("that's the table's own file")
  expect Fs.files["my.table"] == samples.thermostat_text()
}

test "tests don't take the place of a new table that has no file yet" {
  run_as_written()
  Fs.files.clear()
  Env.arguments = each(["tests.csv"], ["tests.csv", "--tests", "./tests.csv"])
  Stdin.after(1s, "t")
  Stdin.after(2s, "etimer\rq")
  expect main() == 0
  expect Fs.files["tests.csv"] == "events timer\nstartup idle\n\nstate idle\n  timer: ?\n"
}

test "tests replace an empty file, but not someone's own CSV" {
  run_as_written()
  (contents, is_replaced) = each(("", true), ("test,step,result\n1,1,ok\n", false))
  Fs.files["tests.csv"] = copy contents.bytes
  Stdin.after(1s, "t")
  Stdin.after(2s, "q")
  expect main() == 0 and Stdout.out.contains("of 30 reachable cells") == is_replaced
  expect (Fs.files["tests.csv"] != contents) == is_replaced
}

test "t leaves alone earlier tests that someone has written their results in" {
  run_as_written()
  results =
    "test,step,event,cell,state,heat,result,notes\n1,0,,startup,idle,0,pass,relay chatters\n"
  Fs.files["tests.csv"] = copy results.bytes
  Stdin.after(1s, "t")
  Stdin.after(2s, "q")
  expect main() == 0 and Fs.files["tests.csv"] == results
  expect Stdout.out.contains("that file holds something else")
}

fn sample_tests(seed: u32) -> Text {
  machine = samples.random_machine(seed)
  coverage.to_csv(machine, analysis.Analysis.of(machine).test_sequences())
}

test "the tests of any table can be replaced, whatever their line endings" (seed: u32) {
  run_as_written()
  Fs.files["tests.csv"] = sample_tests(seed).replace("\n", each("\n", "\r\n")).into_bytes()
  saving.save_tests("tests.csv", "my.table", "new", () => {})
  expect Fs.files["tests.csv"] == "new"
}

test "tests with a note anywhere in them are left alone" (seed: u32, row: u8, column: u8) {
  run_as_written()
  note = "ask Ada"
  var rows = sample_tests(seed).lines().map(line => line.split(',').map(field => Text(field)))
  (y, x) = (row % rows.size, column % rows[0].size)
  match each("in a field", "in a new field", "in a new column", "on a new line") {
    "in a field" => rows[y][x].add(note)
    "in a new field" => rows[y].insert(x + 1, note)
    "in a new column" => for edit fields in rows { fields.insert(x + 1, note) }
    else => rows.insert(y + 1, [note])
  }

  annotated = rows.map(fields => fields.join(",") + "\n").join("")
  Fs.files["tests.csv"] = copy annotated.bytes
  expect saving.save_tests("tests.csv", "my.table", "new", () => {}) fails saving.FileProblem { .. }
  expect Fs.files["tests.csv"] == annotated
}
