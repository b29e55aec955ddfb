// Saving the table after each edit, without overwriting anyone else's.
import file_details
import server/scenarios { becomes_true, read_file, write_file }
import ./main
import ./samples
import ./simulated { open_editor, press, screen, with_table }

// Returns the example with another first cell.
fn edited(cell: Str) -> Text {
  samples.thermostat_text().replace("idle\n  cold: purge +fan", "idle\n  cold: {cell}")
}

test "an edit that's on the screen survives a kill" with scenarios {
  with_table(samples.thermostat_text(), () => {
    editor = open_editor("cold in idle")
    press(editor, "x", "cold in idle is empty")
    editor.signal(:kill)
    expect read_file("a.table") == edited("?")
    press(open_editor("cold in idle"), "", "Unhandled: cold in idle")
  })
}

test "when two people edit at once, one is saved and the other is warned" with scenarios {
  with_table(samples.thermostat_text(), () => {
    (first, second) = (open_editor("cold in idle"), open_editor("cold in idle"))
    first.type_text("x")
    press(second, "i", "is ignored")
    press(first, "", "is empty")
    warned = [first, second].map(editor => screen(editor).contains("NOT SAVED: someone else"))
    expect warned[0] != warned[1]
    for editor in [first, second] { editor.type_text("q") }
    expect [first, second].map(editor => editor.wait_for_exit(5s) == 1) == warned
    expect read_file("a.table") == edited(if warned[0] { "ignore" } else { "?" })
  })
}

test "a failed save is tried again, and its warning goes away" with scenarios {
  with_table(samples.thermostat_text(), () => {
    editor = open_editor("cold in idle")
    write_file("a.table", "state other")
    press(editor, "x", "NOT SAVED")
    write_file("a.table", samples.thermostat_text())
    expect becomes_true(2500ms, () => not screen(editor).contains("NOT SAVED"))
    expect read_file("a.table") == edited("?")
  })
}

test "someone else's table is kept, even if we once tried to save the same one" with scenarios {
  with_table(samples.thermostat_text(), () => {
    editor = open_editor("cold in idle")
    write_file("a.table", "state other")
    press(editor, "x", "NOT SAVED")
    press(editor, "i", "is ignored")
    write_file("a.table", edited("?"))
    editor.type_text("q")
    expect editor.wait_for_exit(5s) == 1
    expect read_file("a.table") == edited("?")
  })
}

test "if someone puts back an earlier table of ours, that's their edit too" with scenarios {
  with_table(samples.thermostat_text(), () => {
    editor = open_editor("cold in idle")
    press(editor, "x", "is empty")
    write_file("a.table", samples.thermostat_text())
    press(editor, "i", "NOT SAVED: someone else")
    expect read_file("a.table") == samples.thermostat_text()
  })
}

test "there's no warning if someone else has made the very same edit" with scenarios {
  with_table(samples.thermostat_text(), () => {
    editor = open_editor("cold in idle")
    write_file("a.table", edited("?"))
    press(editor, "x", "is empty")
    expect not screen(editor).contains("NOT SAVED")
  })
}

test "a new table isn't saved over a file that has appeared since" with scenarios {
  with_table(samples.thermostat_text(), () => {
    editor = open_editor("State idle", "new.table")
    theirs = each("", "state other")
    write_file("new.table", theirs)
    press(editor, "etimer\r", "NOT SAVED: someone else")
    expect read_file("new.table") == theirs
  })
}

test "a table that's only looked at isn't rewritten" with main {
  run_as_written()
  Fs.files["my.table"] = copy "state   idle".bytes
  Stdin.after(1s, "jk\tq")
  expect main.main() == 0 and Fs.files["my.table"] == "state   idle"
}

test "a new table is saved, even if the program is interrupted at once" with main {
  run_as_written()
  Fs.files.clear()
  Stdin.after(1s, "etimer\ri" + each("q", "\x03"))
  _ = main.main()
  expect Fs.files["my.table"] == "events timer\nstartup idle\n\nstate idle\n  timer: ignore\n"
}

test "a new mode isn't someone else's edit, and a save keeps it" with scenarios {
  with_table(samples.heater_text, () => {
    editor = open_editor("Outputs: heat fan")
    scenarios.main_host().run_function(() => file_details.chmod("a.table", 0o640))
    expect scenarios.consistently(3s, () => not screen(editor).contains("FILE CHANGED"))
    press(editor, "i", "is ignored")
    expect not screen(editor).contains("NOT SAVED")
    expect read_file("a.table") == samples.heater_with("ignore")
    saved = scenarios.main_host().run_function(() => file_details.metadata("a.table", true))
    expect saved?.mode == 0o640
  })
}
