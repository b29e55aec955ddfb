// Saving tests, and which files they may replace. file_status.tests has what t does once the
// table's file has changed.
import server/scenarios { read_file, run_command, write_file }
import ./main
import ./samples
import ./simulated { Stop, all_files, is_link, make_link, open_editor, passed, with_table }

test "t saves tests of the table as it is now, over any earlier ones" with main {
  run_as_written()
  Fs.files["my.table"] = copy "events timer\nstate idle".bytes
  Stdin.after(1s, "t")
  Stdin.after(2s, "itq")
  expect main.main() == 0 and Stdout.out.contains("saved 1 test of 1 reachable cell in tests.csv")
  expect Fs.files["tests.csv"]
    == "test,step,event,cell,state\n1,0,,startup,idle\n1,1,timer,ignored,idle\n"
}

test "tests are never saved over the table" with main {
  run_as_written()
  Env.arguments = ["my.table", "--tests", "my.table"]
  Stdin.after(1s, "t")
  Stdin.after(2s, "q")
  expect main.main() == 0 and Stdout.out.contains("that's the table's own file")
  expect Fs.files["my.table"] == samples.thermostat_text()
}

test "tests don't take the place of a new table that has no file yet" with main {
  run_as_written()
  Fs.files.clear()
  Env.arguments = each(["tests.csv"], ["tests.csv", "--tests", "./tests.csv"])
  Stdin.after(1s, "t")
  Stdin.after(2s, "etimer\rq")
  expect main.main() == 0
  expect Fs.files["tests.csv"] == "events timer\nstartup idle\n\nstate idle\n  timer: ?\n"
}

test "tests replace an empty file, but not someone's own CSV" with main {
  run_as_written()
  (contents, is_replaced) = each(("", true), ("test,step,result\n1,1,ok\n", false))
  Fs.files["tests.csv"] = copy contents.bytes
  Stdin.after(1s, "t")
  Stdin.after(2s, "q")
  expect main.main() == 0 and Stdout.out.contains("of 30 reachable cells") == is_replaced
  expect (Fs.files["tests.csv"] != contents) == is_replaced
}

test "t leaves alone earlier tests that someone has written their results in" with main {
  run_as_written()
  results =
    "test,step,event,cell,state,heat,result,notes\n1,0,,startup,idle,0,pass,relay chatters\n"
  Fs.files["tests.csv"] = copy results.bytes
  Stdin.after(1s, "t")
  Stdin.after(2s, "q")
  expect main.main() == 0 and Fs.files["tests.csv"] == results
  expect Stdout.out.contains("that file holds something else")
}

fn sample_tests(seed: u32) -> Text { samples.saved_tests(samples.random_machine(seed)) }

// Saves this text as the example's tests.
fn save_text(csv: Str) {
  machine = samples.thermostat()
  Tests { machine, count: 1, csv }.save("tests.csv", "my.table")
}

test "the tests of any table can be replaced, whatever their line endings" (seed: u32) with main {
  run_as_written()
  Fs.files["tests.csv"] = sample_tests(seed).replace("\n", each("\n", "\r\n")).into_bytes()
  save_text("new")
  expect Fs.files["tests.csv"] == "new"
}

test "tests with a note anywhere in them are left alone" (seed: u32, row: u8, column: u8)
    with main {
  run_as_written()
  note = "ask Ada"
  var rows = sample_tests(seed).lines().map(line => line.split(',').map(field => Text(field)))
  (y, x) = (row % rows.size, column % rows[0].size)
  match each("in a field", "in a new field", "in a new column", "on a new line") {
    "in a field" => rows[y][x].add(note)
    "in a new field" => rows[y].insert(x + 1, note)
    "in a new column" => for edit fields in rows { fields.insert(x + 1, note) }
    else => rows.insert(y + 1, [note])
  }

  annotated = rows.map(fields => fields.join(",") + "\n").join("")
  Fs.files["tests.csv"] = copy annotated.bytes
  expect save_text("new") fails Refusal {
    message: "can't save tests in tests.csv: that file holds something else",
  }

  expect Fs.files["tests.csv"] == annotated
}

test "tests are saved through a link, which stays a link" with scenarios {
  with_table(samples.heater_text, () => {
    write_file("real.csv", "test,step,event,cell,state\n")
    make_link("out.csv", "real.csv")
    expect run_command("--check a.table --tests out.csv") == passed
    expect is_link("out.csv") and read_file("real.csv") == samples.heater_tests("transition,a,1,1")
  })
}

test "a signal while t is saving leaves no other file either" with scenarios {
  with_table(samples.heater_text, () => {
    editor = open_editor("Outputs: heat fan")
    scenarios.set_disk_fault(:slow(1s))
    editor.type_text("t")
    scenarios.wait(each(500ms, 1500ms))
    editor.signal(each(Stop.all).signal)
    expect editor.wait_for_exit(1m) is not none
    expect all_files().keys().all(name => name is "a.table" | "tests.csv")
    expect read_file("tests.csv") is not some(csv)
      or csv == samples.heater_tests("transition,a,1,1")
  })
}
