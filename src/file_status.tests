// The FILE CHANGED line, and what t does while the table's file holds someone else's change.
import server/scenarios {
  becomes_true, read_file, remove_file, run_command, start_command, write_file,
}
import ./samples
import ./simulated { all_files, open_editor, press, screen, with_table }
import ./table_file

const file_changed = "FILE CHANGED: quit and open it again to see the new table"

test "the screen says when the file has changed, and t waits until that's undone" with scenarios {
  with_table(samples.heater_text, () => {
    editor = open_editor("Outputs: heat fan")
    write_file("a.table", samples.heater_without_fan())
    expect becomes_true(3s, () => screen(editor).contains(file_changed))
    expect run_command("--check a.table --tests tests.csv").exit_code == 1
    press(editor, "t", "the table's file has changed")
    expect read_file("tests.csv") == samples.heater_tests("transition,a,1,0")

    write_file("a.table", samples.heater_text)
    expect becomes_true(3s, () => not screen(editor).contains("FILE CHANGED"))
    press(editor, "t", "saved 1 test")
    expect read_file("tests.csv") == samples.heater_tests("transition,a,1,1")

    remove_file("tests.csv")
    write_file("a.table", samples.heater_without_fan())
    editor.type_text("tq")
    expect editor.wait_for_exit(5s) == 0
    expect all_files().keys() == ["a.table"]
      and read_file("a.table") == samples.heater_without_fan()
  })
}

test "the same bytes aren't a change, and nor is a missing file" with scenarios {
  with_table(samples.heater_text, () => {
    editor = open_editor("Outputs: heat fan")
    if each(false, true) {
      remove_file("a.table")
    } else {
      write_file("a.table", samples.heater_text)
    }

    expect scenarios.consistently(5s, () => not screen(editor).contains("FILE CHANGED"))
    press(editor, "t", "saved 1 test")
  })
}

test "with an unsaved edit, a changed file only says NOT SAVED, and t saves nothing"
    with scenarios {
  with_table(samples.heater_text, () => {
    editor = open_editor("Outputs: heat fan")
    write_file("a.table", samples.heater_without_fan())
    press(editor, "sb\r", "NOT SAVED")
    press(editor, "t", "the table's file has changed")
    expect scenarios.consistently(5s, () => not screen(editor).contains("FILE CHANGED"))
    expect all_files().keys() == ["a.table"]
  })
}

test "t gives a changed table as its reason, before a CSV that holds something else"
    with scenarios {
  with_table(samples.heater_text, () => {
    write_file("tests.csv", "my notes")
    editor = open_editor("Outputs: heat fan")
    write_file("a.table", samples.heater_text + "\n")
    press(editor, "", file_changed)
    press(editor, "t", "can't save tests: the table's file has changed")
    write_file("a.table", samples.heater_text)
    press(editor, "t", "can't save tests in tests.csv: that file holds something else")
    expect read_file("tests.csv") == "my notes"
  })
}

test "if my edit was saved before the change, that's only FILE CHANGED" with scenarios {
  with_table(samples.heater_text, () => {
    editor = open_editor("Outputs: heat fan")
    press(editor, "i", "is ignored")
    expect read_file("a.table") == samples.heater_with("ignore")
    write_file("a.table", samples.heater_text)
    press(editor, "", file_changed)
    expect not screen(editor).contains("NOT SAVED")
    editor.type_text("q")
    expect editor.wait_for_exit(5s) == 0
    expect all_files().keys() == ["a.table"] and read_file("a.table") == samples.heater_text
  })
}

test "the warning comes while a dialog is open, and takes away no notice" with scenarios {
  (keys, expected) =
    each(("stimer", "timer"), ("\r", "Next state"), ("t", "saved 1 test"), ("?", "undo"))
  with_table(samples.heater_text, () => {
    editor = open_editor("Outputs: heat fan")
    press(editor, keys, expected)
    write_file("a.table", samples.heater_without_fan())
    expect becomes_true(3s, () => screen(editor).contains(file_changed))
    expect screen(editor).contains(expected)
  })
}

test "t saves nothing if it can't tell whether the file has changed" with scenarios {
  with_table(samples.heater_text, () => {
    editor = open_editor("Outputs: heat fan")
    write_file("a.table", samples.heater_without_fan())
    expect becomes_true(3s, () => screen(editor).contains(file_changed))
    scenarios.main_host().edit_disk(disk => disk.denied.push("a.table"))
    press(editor, "t", "can't save tests")
    expect scenarios.consistently(5s, () => screen(editor).contains(file_changed))
    expect read_file("tests.csv") is none
  })
}

test "t notices a change that comes while it waits for a check to save" with scenarios {
  with_table(samples.heater_text, () => {
    editor = open_editor("Outputs: heat fan")
    scenarios.set_disk_fault(:slow(300ms))
    check = start_command("--check a.table --tests tests.csv")
    scenarios.wait(50ms)
    editor.type_text("t")
    scenarios.wait(50ms)
    write_file("a.table", samples.heater_without_fan())
    press(editor, "", "the table's file has changed")
    expect check.wait_for_exit(5s) == 0
  })
}

// What can happen to an open table. Only `edit_cell` is my doing.
type Happening =
  | edit_cell
  | replaced
  | emptied
  | garbled
  | put_back
  | made_like_the_screen
  | removed

test "whatever happens to the file, the screen and t go by what it holds now" (
  steps: [(Happening, Bool); 5],
) with scenarios {
  with_table(samples.heater_text, () => {
    editor = open_editor("Outputs: heat fan")
    var shown = table_file.write(table_file.read(samples.heater_text))
    var mine: List<Text> = [samples.heater_text, shown]
    var after_go: Text = "transition,a,1,1", is_unsaved = false
    for (happening, saves_tests) in steps {
      match happening {
        :edit_cell => {
          (key, cell, row) = if shown.contains("ignore") {
            ("x", "?", "unhandled,,,")
          } else {
            ("i", "ignore", "ignored,a,0,0")
          }

          (shown, after_go, is_unsaved) = ("{shown.cut_text("go: ").0}go: {cell}\n", row, true)
          press(editor, key, if key == "x" { "is empty" } else { "is ignored" })
        }
        :replaced => write_file("a.table", samples.heater_without_fan())
        :emptied => write_file("a.table", "")
        :garbled => write_file("a.table", [0xff])
        :put_back => write_file("a.table", mine[0])
        :made_like_the_screen => write_file("a.table", shown)
        :removed => if all_files().has("a.table") { remove_file("a.table") }
      }

      is_theirs = scenarios.read_file_bytes("a.table") is some(found)
        and found != shown.bytes
        and not mine.any(text => text.bytes == found)
      write_file("tests.csv", "")
      if saves_tests { editor.type_text("t") }
      scenarios.wait(3s)
      if is_unsaved and not is_theirs { (mine, is_unsaved) = ([shown], false) }
      expect screen(editor).contains(file_changed) == (is_theirs and not is_unsaved)
      expect screen(editor).contains("NOT SAVED") == is_unsaved
      if saves_tests {
        expect screen(editor).contains(if is_theirs { "file has changed" } else { "saved 1 test" })
      }

      expect read_file("tests.csv")
        == if saves_tests and not is_theirs { samples.heater_tests(after_go) } else { "" }
    }
  })
}
