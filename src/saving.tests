// These tests run the real main on a simulated machine, where it can be killed or run twice.
import system { FileTime }
import server/scenarios {
  HostProcess, becomes_true, read_file, remove_file, run_command, start_command, write_file,
}
import ./samples
import ./simulated { Stop, all_files, open_editor, press, screen, with_table }

// Returns the example with another first cell.
fn edited(cell: Str) -> Text {
  samples.thermostat_text().replace("idle\n  cold: purge +fan", "idle\n  cold: {cell}")
}

test "an edit that's on the screen survives a kill" with scenarios {
  with_table(samples.thermostat_text(), () => {
    editor = open_editor("cold in idle")
    press(editor, "x", "cold in idle is empty")
    editor.signal(:kill)
    expect read_file("a.table") == edited("?")
    press(open_editor("cold in idle"), "", "Unhandled: cold in idle")
  })
}

test "when two people edit at once, one is saved and the other is warned" with scenarios {
  with_table(samples.thermostat_text(), () => {
    (first, second) = (open_editor("cold in idle"), open_editor("cold in idle"))
    first.type_text("x")
    press(second, "i", "is ignored")
    press(first, "", "is empty")
    warned = [first, second].map(editor => screen(editor).contains("NOT SAVED: someone else"))
    expect warned[0] != warned[1]
    for editor in [first, second] { editor.type_text("q") }
    expect [first, second].map(editor => editor.wait_for_exit(5s) == 1) == warned
    expect read_file("a.table") == edited(if warned[0] { "ignore" } else { "?" })
  })
}

test "a failed save is tried again, and its warning goes away" with scenarios {
  with_table(samples.thermostat_text(), () => {
    editor = open_editor("cold in idle")
    write_file("a.table", "state other")
    press(editor, "x", "NOT SAVED")
    write_file("a.table", samples.thermostat_text())
    expect becomes_true(2500ms, () => not screen(editor).contains("NOT SAVED"))
    expect read_file("a.table") == edited("?")
  })
}

test "someone else's table is kept, even if we once tried to save the same one" with scenarios {
  with_table(samples.thermostat_text(), () => {
    editor = open_editor("cold in idle")
    write_file("a.table", "state other")
    press(editor, "x", "NOT SAVED")
    press(editor, "i", "is ignored")
    write_file("a.table", edited("?"))
    editor.type_text("q")
    expect editor.wait_for_exit(5s) == 1
    expect read_file("a.table") == edited("?")
  })
}

test "if someone puts back an earlier table of ours, that's their edit too" with scenarios {
  with_table(samples.thermostat_text(), () => {
    editor = open_editor("cold in idle")
    press(editor, "x", "is empty")
    write_file("a.table", samples.thermostat_text())
    press(editor, "i", "NOT SAVED: someone else")
    expect read_file("a.table") == samples.thermostat_text()
  })
}

test "there's no warning if someone else has made the very same edit" with scenarios {
  with_table(samples.thermostat_text(), () => {
    editor = open_editor("cold in idle")
    write_file("a.table", edited("?"))
    press(editor, "x", "is empty")
    expect not screen(editor).contains("NOT SAVED")
  })
}

test "a new table isn't saved over a file that has appeared since" with scenarios {
  with_table(samples.thermostat_text(), () => {
    editor = open_editor("State idle", "new.table")
    theirs = each("", "state other")
    write_file("new.table", theirs)
    press(editor, "etimer\r", "NOT SAVED: someone else")
    expect read_file("new.table") == theirs
  })
}

fn their_furnace() -> Text { samples.furnace_text + "state theirs\n" }

// Returns the furnace's table with its first cell empty, as the program writes it.
fn our_furnace() -> Text {
  text = samples.furnace_text.replace("ST_HEATING +OUT_BLOWER_FAN +OUT_GAS_VALVE", "?")
  table_file.write(table_file.read(text))
}

// Opens the furnace's table, and empties its first cell after someone else has changed the file.
fn start_unsaved_edit() -> HostProcess {
  editor = open_editor("» ST_IDLE")
  write_file("a.table", their_furnace())
  press(editor, "x", "NOT SAVED")
  editor
}

test "closing the terminal leaves an unsaved edit in a recovery file" with scenarios {
  with_table(samples.furnace_text, () => {
    editor = start_unsaved_edit()
    editor.signal(:hup)
    expect editor.wait_for_exit(5s) == 129
    expect read_file("a.table") == their_furnace()
    expect read_file("a.table.recovered") == our_furnace()
    _ = open_editor("found a.table.recovered")
    _ = open_editor("in ST_IDLE is empty", "a.table.recovered")
  })
}

test "a recovery file is named on the screen, however long its folder's name is" with scenarios {
  with_table(samples.furnace_text, () => {
    path = "firmware/".repeat(9) + "a.table"
    write_file("{path}.recovered", "my notes")
    editor = open_editor("found a.table.recovered", path)
    press(editor, "etimer\r", "timer in idle is empty")
    editor.type_text("q")
    expect editor.wait_for_exit(5s) == 0 and read_file("{path}.recovered") == "my notes"
  })
}

test "a recovery file takes the next free name, and the closing message gives it" with scenarios {
  with_table(samples.furnace_text, () => {
    write_file("a.table.recovered", "my notes")
    editor = start_unsaved_edit()
    editor.type_text("q")
    expect editor.wait_for_exit(5s) == 1
    expect read_file("a.table.recovered") == "my notes"
    expect read_file("a.table.recovered-2") == our_furnace()
    expect editor.stdout().contains(our_furnace())
    expect editor.stderr().contains("It's also kept in ./a.table.recovered-2")
  })
}

test "there's no recovery file if the last save works" with scenarios {
  with_table(samples.furnace_text, () => {
    editor = start_unsaved_edit()
    write_file("a.table", samples.furnace_text)
    editor.type_text("q")
    expect editor.wait_for_exit(5s) == 0
    expect all_files().keys() == ["a.table"] and read_file("a.table") == our_furnace()
  })
}

test "two people who end at once each get a recovery file, even on a slow disk" with scenarios {
  with_table(samples.furnace_text, () => {
    first = start_unsaved_edit()
    write_file("a.table", samples.furnace_text + "\n")
    second = start_unsaved_edit()
    press(second, "i", "is ignored")
    if each(false, true) { scenarios.set_disk_fault(:slow(3s)) }
    for editor in [first, second] { editor.signal(:hup) }
    for editor in [first, second] { expect editor.wait_for_exit(1m) == 129 }
    kept = ["", "-2"].filter_map(suffix => read_file("a.table.recovered{suffix}"))
    expect kept.sorted() == [our_furnace(), our_furnace().replace("?", "ignore")]
  })
}

// What stands in the way of saving the table.
type Obstacle = nothing | their_edit | denied_file

type Ending = quit | ctrl_c | closed_input | signal(Stop)

fn end(editor: HostProcess, ending: Ending) {
  match ending {
    :quit => editor.type_text("q")
    :ctrl_c => editor.type_text("\x03")
    :closed_input => editor.close_input()
    :signal(stop) => editor.signal(stop.signal)
  }
}

test "however it ends, my last edit is in a file, and no other file changes" (
  obstacle: Obstacle,
  ending: Ending,
  is_taken: [Bool; 3],
  is_ignored_last: Bool,
) with scenarios {
  names: List<Text> = ["", "-2", "-3", "-4"].map(suffix => "a.table.recovered{suffix}")
  with_table(samples.furnace_text, () => {
    editor = open_editor("» ST_IDLE")
    for at in 0..3 {
      if is_taken[at] { write_file(names[at], ["my notes", "", our_furnace()][at]) }
    }

    match obstacle {
      :nothing => {}
      :their_edit => write_file("a.table", their_furnace())
      :denied_file => scenarios.main_host().edit_disk(disk => disk.denied.push("a.table"))
    }

    var expected = all_files()
    if is_ignored_last {
      press(editor, "xi", "is ignored")
    } else {
      press(editor, "ix", "is empty")
    }

    end(editor, ending)
    expect editor.wait_for_exit(5s) is not none

    kept_in = if obstacle is :nothing { "a.table" } else { names[is_taken.find(false) else 3] }
    last_edit = if is_ignored_last { our_furnace().replace("?", "ignore") } else { our_furnace() }
    expected[kept_in] = last_edit.into_bytes()
    expect all_files() == expected
  })
}

// A slow disk stands in for anything that keeps the program busy, such as a long search.
test "a slow ending keeps my edit, even if I try again to end it" with scenarios {
  with_table(samples.furnace_text, () => {
    editor = start_unsaved_edit()
    scenarios.set_disk_fault(:slow(20s))
    end(editor, each(Ending.quit, :ctrl_c, :signal(:term), :signal(:hangup)))
    scenarios.wait(1s)
    again = each(none, some(Ending.ctrl_c), some(:signal(:term)), some(:signal(:hangup)))
    if again is some(ending) { end(editor, ending) }

    expect editor.wait_for_exit(10m) is not none
    expect read_file("a.table.recovered") == our_furnace()
  })
}

const file_changed = "FILE CHANGED: quit and open it again to see the new table"

fn without_fan() -> Text { samples.heater_text.replace(" +fan", "") }

test "the screen says when the file has changed, and t waits until that's undone" with scenarios {
  with_table(samples.heater_text, () => {
    editor = open_editor("Outputs: heat fan")
    write_file("a.table", without_fan())
    expect becomes_true(3s, () => screen(editor).contains(file_changed))
    expect run_command("--check a.table --tests tests.csv").exit_code == 1
    press(editor, "t", "the table's file has changed")
    expect read_file("tests.csv") == samples.heater_tests("transition,a,1,0")

    write_file("a.table", samples.heater_text)
    expect becomes_true(3s, () => not screen(editor).contains("FILE CHANGED"))
    press(editor, "t", "saved 1 test")
    expect read_file("tests.csv") == samples.heater_tests("transition,a,1,1")

    remove_file("tests.csv")
    write_file("a.table", without_fan())
    editor.type_text("tq")
    expect editor.wait_for_exit(5s) == 0
    expect all_files().keys() == ["a.table"] and read_file("a.table") == without_fan()
  })
}

test "the same bytes aren't a change, and nor is a missing file" with scenarios {
  with_table(samples.heater_text, () => {
    editor = open_editor("Outputs: heat fan")
    if each(false, true) {
      remove_file("a.table")
    } else {
      write_file("a.table", samples.heater_text)
    }

    expect scenarios.consistently(5s, () => not screen(editor).contains("FILE CHANGED"))
    press(editor, "t", "saved 1 test")
  })
}

test "with an unsaved edit, a changed file only says NOT SAVED, and t saves nothing"
    with scenarios {
  with_table(samples.heater_text, () => {
    editor = open_editor("Outputs: heat fan")
    write_file("a.table", without_fan())
    press(editor, "sb\r", "NOT SAVED")
    press(editor, "t", "the table's file has changed")
    expect scenarios.consistently(5s, () => not screen(editor).contains("FILE CHANGED"))
    expect all_files().keys() == ["a.table"]
  })
}

test "the warning comes while a dialog is open, and takes away no notice" with scenarios {
  (keys, expected) =
    each(("stimer", "timer"), ("\r", "Next state"), ("t", "saved 1 test"), ("?", "undo"))
  with_table(samples.heater_text, () => {
    editor = open_editor("Outputs: heat fan")
    press(editor, keys, expected)
    write_file("a.table", without_fan())
    expect becomes_true(3s, () => screen(editor).contains(file_changed))
    expect screen(editor).contains(expected)
  })
}

test "t saves nothing if it can't tell whether the file has changed" with scenarios {
  with_table(samples.heater_text, () => {
    editor = open_editor("Outputs: heat fan")
    write_file("a.table", without_fan())
    expect becomes_true(3s, () => screen(editor).contains(file_changed))
    scenarios.main_host().edit_disk(disk => disk.denied.push("a.table"))
    press(editor, "t", "can't save tests")
    expect scenarios.consistently(5s, () => screen(editor).contains(file_changed))
    expect read_file("tests.csv") is none
  })
}

test "t notices a change that comes while it waits for a check to save" with scenarios {
  with_table(samples.heater_text, () => {
    editor = open_editor("Outputs: heat fan")
    scenarios.set_disk_fault(:slow(300ms))
    check = start_command("--check a.table --tests tests.csv")
    scenarios.wait(50ms)
    editor.type_text("t")
    scenarios.wait(50ms)
    write_file("a.table", without_fan())
    press(editor, "", "the table's file has changed")
    expect check.wait_for_exit(5s) == 0
  })
}

// What can happen to an open table. Only `edit_cell` is my doing.
type Happening =
  | edit_cell
  | replaced
  | emptied
  | garbled
  | put_back
  | made_like_the_screen
  | removed

test "whatever happens to the file, the screen and t go by what it holds now" (
  steps: [(Happening, Bool); 5],
) with scenarios {
  with_table(samples.heater_text, () => {
    editor = open_editor("Outputs: heat fan")
    var shown = table_file.write(table_file.read(samples.heater_text))
    var mine: List<Text> = [samples.heater_text, shown]
    var after_go: Text = "transition,a,1,1", is_unsaved = false
    for (happening, saves_tests) in steps {
      match happening {
        :edit_cell => {
          (key, cell, row) = if shown.contains("ignore") {
            ("x", "?", "unhandled,,,")
          } else {
            ("i", "ignore", "ignored,a,0,0")
          }

          (shown, after_go, is_unsaved) = ("{shown.cut_text("go: ").0}go: {cell}\n", row, true)
          press(editor, key, if key == "x" { "is empty" } else { "is ignored" })
        }
        :replaced => write_file("a.table", without_fan())
        :emptied => write_file("a.table", "")
        :garbled => write_file("a.table", [0xff])
        :put_back => write_file("a.table", mine[0])
        :made_like_the_screen => write_file("a.table", shown)
        :removed => if all_files().has("a.table") { remove_file("a.table") }
      }

      is_theirs = scenarios.read_file_bytes("a.table") is some(found)
        and found != shown.bytes
        and not mine.any(text => text.bytes == found)
      write_file("tests.csv", "")
      if saves_tests { editor.type_text("t") }
      scenarios.wait(3s)
      if is_unsaved and not is_theirs { (mine, is_unsaved) = ([shown], false) }
      expect screen(editor).contains(file_changed) == (is_theirs and not is_unsaved)
      expect screen(editor).contains("NOT SAVED") == is_unsaved
      if saves_tests {
        expect screen(editor).contains(if is_theirs { "file has changed" } else { "saved 1 test" })
      }

      expect read_file("tests.csv")
        == if saves_tests and not is_theirs { samples.heater_tests(after_go) } else { "" }
    }
  })
}

fn write_at_minute(name: Str, minute: Int) {
  write_file(name, "my edits")
  time = FileTime.from_seconds(1_800_000_000 + 60 * minute)
  scenarios.main_host().run_function(() => file_details.set_times("./{name}", time, time))
}

// Returns what the editor says about recovery files as it opens.
fn recovery_notice() -> Text? {
  text = screen(open_editor("Outputs: heat fan"))
  Text((try text.lines().first_where(line => line.starts_with("found"))).trim())
}

test "the notice names the newest recovery file, whatever numbers are missing" with scenarios {
  with_table(samples.heater_text, () => {
    for other in ["a.table.recovered-old", "a.table.recovered.bak", "b.table.recovered"] {
      write_at_minute(other, 5)
    }

    expect recovery_notice() is none
    write_at_minute("a.table.recovered-3", 0)
    expect recovery_notice() == "found a.table.recovered-3, which may have unsaved edits"
    write_at_minute("a.table.recovered", 1)
    expect recovery_notice() == "found 2 recovery files, and the newest is a.table.recovered"
    write_at_minute("a.table.recovered", 0)
    expect recovery_notice() == "found 2 recovery files, and the newest is a.table.recovered-3"
  })
}

type Minute = Int where 0 <= it <= 2

test "the notice counts just the names that we could have given, and picks the newest" (
  minutes: [Minute?; 5],
  has_stray: [Bool; 9],
) with scenarios {
  ours = ["", "-2", "-9", "-10", "-1000000"].map(suffix => "a.table.recovered{suffix}")
  strays = ["-0", "-1", "-02", "-+3", "--4", "-", "-5.bak", "-2.recovered-6"].map(
    suffix => "a.table.recovered{suffix}"
  ) + ["data.table.recovered-7"]
  with_table(samples.heater_text, () => {
    var count = 0, newest: (Int, Text)? = none
    for at, name in ours {
      minute = minutes[at] else continue
      write_at_minute(name, minute)
      count += 1
      if newest is not some((latest, _)) or minute >= latest { newest = (minute, name) }
    }

    for at, name in strays {
      if has_stray[at] { write_at_minute(name, 3) }
    }

    expect recovery_notice() == newest.map(((_, name)) => match count {
      1 => "found {name}, which may have unsaved edits"
      else => "found {count} recovery files, and the newest is {name}"
    })
  })
}
