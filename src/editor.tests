// Starting and ending the editor.
import ./main

with main

test "q quits, and the terminal is put back" {
  // If the q were lost, the program would rightly keep running.
  run_as_written()
  Stdin.after(2s, "q")
  expect main.main() == 0 and Terminal.mode is :normal
  expect Stdout.out.contains("cooldown")
}

test "Ctrl-C isn't a success" {
  run_as_written()
  Stdin.after(1s, "\x03")
  expect main.main() == 130
}

test "the terminal is put back after SIGTERM" {
  run_as_written()  // If the signal were lost, the program would rightly keep running.
  Signals.after(1s, :term)
  _ = main.main()
  expect Terminal.mode is :normal and Signals.exit_signal == :term
}

test "it says so if there's no terminal" {
  Terminal.attached = false
  expect main.main() == 1 and Log.lines.any(line => line.contains("can't use the terminal"))
}

test "a file that isn't a table is left alone, and the mistake is reported" {
  run_as_written()
  Fs.files["my.table"] = copy "state idle\n  timer: idle".bytes
  expect main.main() == 1 and Fs.files["my.table"] == "state idle\n  timer: idle"
  expect Log.lines == ["everystate: line 2: there's no event called 'timer'"]
}

test "a file that can't be read isn't taken for a new table" {
  run_as_written()
  (contents, message) = each(
    (concat([[0xff], "state idle"]), "can't read the table"),
    (List<u8>(), "the table has no state line"),
  )
  Fs.files["my.table"] = contents
  Stdin.after(1s, "etimer\rq")
  expect main.main() == 1 and Fs.files["my.table"] == contents
  expect Log.lines.any(line => line.contains(message))
}
