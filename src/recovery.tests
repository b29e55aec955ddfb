// Keeping an edit that can't be saved when the editor ends, and finding it again.
import file_details
import system { FileTime }
import server/scenarios { HostProcess, read_file, run_command, write_file }
import ./main
import ./samples
import ./simulated {
  Stop, all_files, is_link, make_link, open_editor, passed, press, screen, with_table,
}

fn their_furnace() -> Text { samples.furnace_text + "state theirs\n" }

// Returns the furnace's table with its first cell empty, as the program writes it.
fn our_furnace() -> Text {
  text = samples.furnace_text.replace("ST_HEATING +OUT_BLOWER_FAN +OUT_GAS_VALVE", "?")
  table_file.write(table_file.read(text))
}

// Opens the furnace's table, and empties its first cell after someone else has changed the file.
fn start_unsaved_edit() -> HostProcess {
  editor = open_editor("» ST_IDLE")
  write_file("a.table", their_furnace())
  press(editor, "x", "NOT SAVED")
  editor
}

test "closing the terminal leaves an unsaved edit in a recovery file" with scenarios {
  with_table(samples.furnace_text, () => {
    editor = start_unsaved_edit()
    editor.signal(:hup)
    expect editor.wait_for_exit(5s) == 129
    expect read_file("a.table") == their_furnace()
    expect read_file("a.table.recovered") == our_furnace()
    _ = open_editor("found a.table.recovered")
    _ = open_editor("in ST_IDLE is empty", "a.table.recovered")
  })
}

test "a recovery file takes the next free name, and the closing message gives it" with scenarios {
  with_table(samples.furnace_text, () => {
    write_file("a.table.recovered", "my notes")
    editor = start_unsaved_edit()
    editor.type_text("q")
    expect editor.wait_for_exit(5s) == 1
    expect read_file("a.table.recovered") == "my notes"
    expect read_file("a.table.recovered-2") == our_furnace()
    expect editor.stdout().contains(our_furnace())
    expect editor.stderr().contains("It's also kept in ./a.table.recovered-2")
  })
}

test "the closing message quotes a name that has a space in it" with main {
  run_as_written()
  Env.arguments = ["my new.table"]
  Stdin.after(1s, "etimer\rq")
  Fs.files["my new.table"] = copy "state a".bytes
  file_details.chmod("my new.table", 0o400)
  expect main.main() == 1
  expect Log.lines.any(line => line.ends_with(`It's also kept in "my new.table.recovered"`))
}

test "a table is saved through its link, and a recovery file goes beside the link" with scenarios {
  with_table(samples.heater_text, () => {
    scenarios.main_host().run_function(() => io.make_folders("mine"))
    make_link("mine/link", "../a.table")
    editor = open_editor("Outputs: heat fan", "mine/link")
    press(editor, "i", "is ignored")
    expect read_file("a.table") == samples.heater_with("ignore") and is_link("mine/link")

    write_file("a.table", samples.heater_text)
    press(editor, "x", "NOT SAVED")
    editor.type_text("q")
    expect editor.wait_for_exit(5s) == 1 and read_file("a.table") == samples.heater_text
    expect read_file("mine/link.recovered") == samples.heater_with("?")
    expect read_file("a.table.recovered") is none
  })
}

test "there's no recovery file if the last save works" with scenarios {
  with_table(samples.furnace_text, () => {
    editor = start_unsaved_edit()
    write_file("a.table", samples.furnace_text)
    editor.type_text("q")
    expect editor.wait_for_exit(5s) == 0
    expect all_files().keys() == ["a.table"] and read_file("a.table") == our_furnace()
  })
}

test "two people who end at once each get a recovery file, even on a slow disk" with scenarios {
  with_table(samples.furnace_text, () => {
    first = start_unsaved_edit()
    write_file("a.table", samples.furnace_text + "\n")
    second = start_unsaved_edit()
    press(second, "i", "is ignored")
    if each(false, true) { scenarios.set_disk_fault(:slow(3s)) }
    for editor in [first, second] { editor.signal(:hup) }
    for editor in [first, second] { expect editor.wait_for_exit(1m) == 129 }
    kept = ["", "-2"].filter_map(suffix => read_file("a.table.recovered{suffix}"))
    expect kept.sorted() == [our_furnace(), our_furnace().replace("?", "ignore")]
  })
}

// What stands in the way of saving the table.
type Obstacle = nothing | their_edit | denied_file

type Ending = quit | ctrl_c | closed_input | signal(Stop)

fn end(editor: HostProcess, ending: Ending) {
  match ending {
    :quit => editor.type_text("q")
    :ctrl_c => editor.type_text("\x03")
    :closed_input => editor.close_input()
    :signal(stop) => editor.signal(stop.signal)
  }
}

test "however it ends, my last edit is in a file, and no other file changes" (
  obstacle: Obstacle,
  ending: Ending,
  is_taken: [Bool; 3],
  is_ignored_last: Bool,
) with scenarios {
  names: List<Text> = ["", "-2", "-3", "-4"].map(suffix => "a.table.recovered{suffix}")
  with_table(samples.furnace_text, () => {
    editor = open_editor("» ST_IDLE")
    for at in 0..3 {
      if is_taken[at] { write_file(names[at], ["my notes", "", our_furnace()][at]) }
    }

    match obstacle {
      :nothing => {}
      :their_edit => write_file("a.table", their_furnace())
      :denied_file => scenarios.main_host().edit_disk(disk => disk.denied.push("a.table"))
    }

    var expected = all_files()
    if is_ignored_last {
      press(editor, "xi", "is ignored")
    } else {
      press(editor, "ix", "is empty")
    }

    end(editor, ending)
    expect editor.wait_for_exit(5s) is not none

    kept_in = if obstacle is :nothing { "a.table" } else { names[is_taken.find(false) else 3] }
    last_edit = if is_ignored_last { our_furnace().replace("?", "ignore") } else { our_furnace() }
    expected[kept_in] = last_edit.into_bytes()
    expect all_files() == expected
  })
}

// A slow disk stands in for anything that keeps the program busy, such as a long search.
test "a slow ending keeps my edit, even if I try again to end it" with scenarios {
  with_table(samples.furnace_text, () => {
    editor = start_unsaved_edit()
    scenarios.set_disk_fault(:slow(20s))
    end(editor, each(Ending.quit, :ctrl_c, :signal(:term), :signal(:hangup)))
    scenarios.wait(1s)
    again = each(none, some(Ending.ctrl_c), some(:signal(:term)), some(:signal(:hangup)))
    if again is some(ending) { end(editor, ending) }

    expect editor.wait_for_exit(10m) is not none
    expect read_file("a.table.recovered") == our_furnace()
  })
}

test "a table that can't be saved is printed at the end" with main {
  run_as_written()
  Fs.free_bytes = 0
  Stdin.after(1s, "x")
  Stdin.after(2s, "q")
  expect main.main() == 1 and Fs.files["my.table"] == samples.thermostat_text()
  expect Stdout.out.contains("NOT SAVED") and Stdout.out.contains("state idle\n  cold: ?\n")
  expect Fs.files.keys() == ["my.table"]
  expect Log.lines.any(
    line => line.contains(
      "A recovery file can't be written either: \"my.table.recovered\": the disk is full"
    )
  )
}

test "unsaved edits are printed however the program ends" with main {
  run_as_written()
  Fs.free_bytes = 0
  Stdin.after(1s, "x")
  match each("interrupt", "signal", "no more keys", "broken terminal") {
    "interrupt" => Stdin.after(2s, "\x03")
    "signal" => Signals.after(2s, each(:term, :hup))
    "no more keys" => Stdin.stays_open = false
    else => {
      Terminal.set_input_mode.answer_next(:done(:normal))
      Terminal.set_input_mode.answer_next(:failed(:other))
      Stdin.after(2s, "q")
    }
  }

  expect main.main() == 1 and Stdout.out.contains("state idle\n  cold: ?\n")
}

fn write_at_minute(name: Str, minute: Int) {
  write_file(name, "my edits")
  time = FileTime.from_seconds(1_800_000_000 + 60 * minute)
  scenarios.main_host().run_function(() => file_details.set_times("./{name}", time, time))
}

// Returns what the editor says about recovery files as it opens.
fn recovery_notice() -> Text? {
  text = screen(open_editor("Outputs: heat fan"))
  Text((try text.lines().first_where(line => line.starts_with("found"))).trim())
}

test "the notice names the newest recovery file, whatever numbers are missing" with scenarios {
  with_table(samples.heater_text, () => {
    for other in ["a.table.recovered-old", "a.table.recovered.bak", "b.table.recovered"] {
      write_at_minute(other, 5)
    }

    expect recovery_notice() is none
    write_at_minute("a.table.recovered-3", 0)
    expect recovery_notice() == "found a.table.recovered-3, which may have unsaved edits"
    write_at_minute("a.table.recovered", 1)
    expect recovery_notice() == "found 2 recovery files, and the newest is a.table.recovered"
    write_at_minute("a.table.recovered", 0)
    expect recovery_notice() == "found 2 recovery files, and the newest is a.table.recovered-3"
  })
}

type Minute = Int where 0 <= it <= 2

test "the notice counts just the names that we could have given, and picks the newest" (
  minutes: [Minute?; 5],
  has_stray: [Bool; 9],
) with scenarios {
  ours = ["", "-2", "-9", "-10", "-1000000"].map(suffix => "a.table.recovered{suffix}")
  strays = ["-0", "-1", "-02", "-+3", "--4", "-", "-5.bak", "-2.recovered-6"].map(
    suffix => "a.table.recovered{suffix}"
  ) + ["data.table.recovered-7"]
  with_table(samples.heater_text, () => {
    var count = 0, newest: (Int, Text)? = none
    for at, name in ours {
      minute = minutes[at] else continue
      write_at_minute(name, minute)
      count += 1
      if newest is not some((latest, _)) or minute >= latest { newest = (minute, name) }
    }

    for at, name in strays {
      if has_stray[at] { write_at_minute(name, 3) }
    }

    expect recovery_notice() == newest.map(((_, name)) => match count {
      1 => "found {name}, which may have unsaved edits"
      else => "found {count} recovery files, and the newest is {name}"
    })
  })
}

test "the notice stays until a key other than Ctrl-L, and a check gives none" with scenarios {
  notice = "found a.table.recovered, which may have unsaved edits"
  with_table(samples.heater_text, () => {
    write_file("a.table.recovered", samples.heater_without_fan())
    expect run_command("--check a.table") == passed
    editor = open_editor(notice)
    expect scenarios.consistently(3s, () => screen(editor).contains(notice))
    editor.type_text("\x0c")
    expect scenarios.consistently(1s, () => screen(editor).contains(notice))
    press(editor, "h", "State a")
    expect not screen(editor).contains("recovered")
  })
}

test "a recovery file is named on the screen, however long its folder's name is" with scenarios {
  with_table(samples.furnace_text, () => {
    path = "firmware/".repeat(9) + "a.table"
    write_file("{path}.recovered", "my notes")
    editor = open_editor("found a.table.recovered", path)
    press(editor, "etimer\r", "timer in idle is empty")
    editor.type_text("q")
    expect editor.wait_for_exit(5s) == 0 and read_file("{path}.recovered") == "my notes"
  })
}

test "a table opens even if its recovery file can't be looked for" with main {
  run_as_written()
  Fs.denied = ["my.table.recovered"]
  Stdin.after(1s, "q")
  expect main.main() == 0 and not Stdout.out.contains("recovered")
}

test "the first recovery file is found even in a folder that can't be listed" with main {
  run_as_written()
  Env.arguments = ["shut/my.table"]
  for name in ["my.table", "my.table.recovered"] { Fs.files["shut/{name}"] = copy "state a".bytes }
  file_details.chmod("shut", 0o300)
  expect io.list_names("shut") fails io.Error { reason: :denied, .. }
  Stdin.after(1s, "q")
  expect main.main() == 0 and Stdout.out.contains("found my.table.recovered, which")
}
