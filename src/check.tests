// These tests run the real main with --check, on a simulated machine with no terminal.
import server/scenarios { CommandResult, read_file, run_command, start_command, write_file }
import ./expected
import ./machine { Machine }
import ./model
import ./samples
import ./simulated { Stop, all_files, passed, with_table }
import ./table_file

fn failed(lines: [Str]) -> CommandResult {
  CommandResult { exit_code: 1, stdout: lines.join("\n") + "\n" }
}

// Runs a command that has to leave every file as it was, and add none.
fn run_read_only(arguments: Str) -> CommandResult {
  before = all_files()
  outcome = run_command(arguments)
  expect all_files() == before
  outcome
}

fn restarting_pump() -> Text { samples.heat_pump_text + "never {samples.rest_condition}\n" }

fn sound_pump() -> Text {
  restarting_pump().replace("overrun\n  call: running +comp", "overrun\n  call: ignore")
}

fn pump_with_two_failures() -> Text {
  sound_pump().replace("fault: ignore\nstate overrun", "fault: ?\nstate overrun")
    + "never +waiting\n"
}

fn two_failures() -> CommandResult {
  failed([
    "Broken: never +waiting",
    "  0 startup -> waiting []",
    "Unhandled: fault in running",
    "  0 startup -> waiting []",
    "  1 rested -> idle []",
    "  2 call -> running [fan comp]",
    "  3 fault -> ? EMPTY",
    "FAILED: 2 failures in 4 combinations",
  ])
}

test "a table with no failures passes, wherever the option comes" with scenarios {
  with_table(sound_pump(), () => {
    expect run_read_only("--check a.table") == passed
    expect run_read_only("a.table --check") == passed
  })
}

test "a broken condition is printed with its sequence" with scenarios {
  with_table(restarting_pump(), () => {
    expect run_read_only("--check a.table") == failed([
      "Broken: never +comp without (@rested since -comp)",
      "  0 startup -> waiting []",
      "  1 rested -> idle []",
      "  2 call -> running [fan comp]",
      "  3 satisfied -> overrun [fan]",
      "  4 call -> running [fan comp]",
      "FAILED: 1 failure in 4 combinations",
    ])
  })
}

test "broken conditions come before unhandled events" with scenarios {
  with_table(pump_with_two_failures(), () => {
    expect run_read_only("--check a.table") == two_failures()
  })
}

test "identical and unreachable states aren't printed, and don't fail" with scenarios {
  spare = "state spare\ncall: ignore\nsatisfied: ignore\nrested: idle\nfault: ignore\n"
  with_table(sound_pump() + spare + "state later\n", () => {
    expect run_read_only("--check a.table") == passed
  })
}

test "a table that's missing, unreadable or refused only gets its reason" with scenarios {
  with_table(sound_pump() + "never fault\n", () => {
    write_file("empty.table", "")
    write_file("binary.table", [0xff])
    for (file, reason) in [
      ("missing.table", "no such file"),
      ("binary.table", "can't read the table"),
      ("empty.table", "the table has no state line"),
      ("a.table", "@fault"),
    ] {
      for tests in ["", " --tests out.csv"] {
        outcome = run_read_only("--check {file}{tests}")
        expect outcome.exit_code == 1 and outcome.stdout == "" and outcome.stderr.contains(reason)
      }
    }
  })
}

test "a check needs a file, and is in the help" with scenarios {
  with_table(sound_pump(), () => {
    expect run_read_only("--check").exit_code == 2
    expect run_read_only("--help").stdout.contains("  --check  ")
  })
}

test "a check on a terminal prints the same, and waits for no key" with scenarios {
  with_table(pump_with_two_failures(), () => {
    check = start_command("--check a.table", has_terminal: true)
    expect check.wait_for_exit(5s) == 1
    expect check.terminal_output().lines() == two_failures().stdout.lines()
  })
}

// Returns what the t key saves for a.table.
fn tests_from_the_screen() -> Text {
  editor = start_command("a.table --tests screen.csv", has_terminal: true)
  editor.type_text("tq")
  expect editor.wait_for_exit(5s) == 0
  read_file("screen.csv") else panic("t saves tests")
}

test "a check saves the tests that t does, and changes nothing else" with scenarios {
  (text, outcome) = each((sound_pump(), passed), (pump_with_two_failures(), two_failures()))
  with_table(text, () => {
    tests = tests_from_the_screen()
    if each(false, true) {
      write_file("out.csv", "test,step,event,cell,state\n1,0,,startup,a\n")
    }

    var after = all_files()
    after["out.csv"] = tests.into_bytes()
    arguments = each("--check a.table --tests out.csv", "--tests out.csv a.table --check")
    expect run_command(arguments) == outcome
    expect all_files() == after
  })
}

test "if the tests can't be saved, a check prints its result and says why" with scenarios {
  (text, outcome) = each((sound_pump(), passed), (pump_with_two_failures(), two_failures()))
  (file, reason) = each(
    ("notes.txt", "can't save tests in notes.txt: that file holds something else"),
    ("a.table", "that's the table's own file"),
    ("./a.table", "that's the table's own file"),
    ("nowhere/out.csv", "no such file"),
  )
  with_table(text, () => {
    write_file("notes.txt", "my notes")
    refused = run_read_only("--check a.table --tests {file}")
    expect refused.exit_code == 1 and refused.stdout == outcome.stdout
    expect refused.stderr.contains(reason)
  })
}

test "two checks at once both save whole tests" with scenarios {
  with_table(sound_pump(), () => {
    tests = tests_from_the_screen()
    checks = List.filled_by(2, _ => start_command("--check a.table --tests out.csv"))
    for check in checks { expect check.wait_for_exit(5s) == 0 }
    expect read_file("out.csv") == tests
  })
}

type Tenths = Int where 0 <= it <= 25

// Each sync takes a second, so the signal can come before, between or after them.
test "whenever a signal comes, a check leaves whole tests and no other file" (
  stop: Stop,
  delay: Tenths,
  has_earlier: Bool,
) with scenarios {
  with_table(sound_pump(), () => {
    tests = tests_from_the_screen()
    if has_earlier {
      write_file("out.csv", "test,step,event,cell,state\n1,0,,startup,a\n")
    }

    before = all_files()
    var after = copy before
    after["out.csv"] = tests.into_bytes()

    scenarios.set_disk_fault(:slow(1s), optional: true)
    check = start_command("--check a.table --tests out.csv")
    scenarios.wait(100ms * delay)
    is_running = check.exit_code() is none
    if is_running { check.signal(stop.signal) }
    expect check.wait_for_exit(1m) == if is_running { stop.exit_code } else { 0 }
    expect all_files() == before or all_files() == after
  })
}

test "step numbers aren't padded" with scenarios {
  with_table(samples.chain_text(10), () => {
    expect run_command("--check a.table").stdout
      .contains("\n  9 next -> s9 []\n  10 next -> ? EMPTY\nFAILED: 1 failure in 10 combinations\n")
  })
}

fn expected_result(machine: Machine) -> CommandResult {
  failures = expected.failures(machine)
  if failures.is_empty() { return passed }
  lines = failures.flat_map(
    failure => [failure.title]
      + expected.steps(machine, failure.events, "->").map(step => "  {step}")
  )
  count = failures.size.with_noun("failure", "failures")
  combinations = model.best_sequences(machine).size.with_noun("combination", "combinations")
  failed([lines.join("\n"), "FAILED: {count} in {combinations}"])
}

test "a check prints the model's failures, however long their names" (seed: u32) with scenarios {
  text = table_file.write(samples.with_long_names(samples.random_machine(seed), seed))
  with_table(text, () => {
    expect run_read_only("--check a.table") == expected_result(table_file.read(text))
  })
}
