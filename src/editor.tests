// Starting and ending the editor.
import ./main
import ./samples
import ./saving
import ./table_file

with main

test "q quits, and the terminal is put back" {
  // If the q were lost, the program would rightly keep running.
  run_as_written()
  Stdin.after(2s, "q")
  expect main.main() == 0 and Terminal.mode is :normal
  expect Stdout.out.contains("cooldown")
}

test "Ctrl-C isn't a success" {
  run_as_written()
  Stdin.after(1s, "\x03")
  expect main.main() == 130
}

test "the terminal is put back after SIGTERM" {
  run_as_written()  // If the signal were lost, the program would rightly keep running.
  Signals.after(1s, :term)
  _ = main.main()
  expect Terminal.mode is :normal and Signals.exit_signal == :term
}

test "it says so if there's no terminal" {
  Terminal.attached = false
  expect main.main() == 1 and Log.lines.any(line => line.contains("can't use the terminal"))
}

test "a file that isn't a table is left alone, and the mistake is reported" {
  run_as_written()
  Fs.files["my.table"] = copy "state idle\n  timer: idle".bytes
  expect main.main() == 1 and Fs.files["my.table"] == "state idle\n  timer: idle"
  expect Log.lines == ["everystate: line 2: there's no event called 'timer'"]
}

test "a table that's only looked at isn't rewritten" {
  run_as_written()
  Fs.files["my.table"] = copy "state   idle".bytes
  Stdin.after(1s, "jk\tq")
  expect main.main() == 0 and Fs.files["my.table"] == "state   idle"
}

test "a new table is saved, even if the program is interrupted at once" {
  run_as_written()
  Fs.files.clear()
  Stdin.after(1s, "etimer\ri" + each("q", "\x03"))
  _ = main.main()
  expect Fs.files["my.table"] == "events timer\nstartup idle\n\nstate idle\n  timer: ignore\n"
}

test "a file that can't be read isn't taken for a new table" {
  run_as_written()
  (contents, message) = each(
    (concat([[0xff], "state idle"]), "can't read the table"),
    (List<u8>(), "the table has no state line"),
  )
  Fs.files["my.table"] = contents
  Stdin.after(1s, "etimer\rq")
  expect main.main() == 1 and Fs.files["my.table"] == contents
  expect Log.lines.any(line => line.contains(message))
}

test "disk faults never damage the file, or pass for someone else's edit" {
  var (machine, saver) = saving.load("my.table")
  var versions: List<Text> = [samples.thermostat_text()]
  simulate(
    () => for event in 0..3 {
      machine.set_cell(0, event, :empty)
      versions.push(table_file.write(machine))
      saver.save("my.table", machine) catch problem {
        expect not "{problem.message}".contains("someone else")
      }

      expect versions.any(version => Fs.files["my.table"] == version)
    }
  )
}
