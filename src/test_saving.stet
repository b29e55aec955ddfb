// Saves a table's tests in a file, for the t key and for a check.
import io
import ./analysis { Analysis }
import ./csv_format
import ./machine { Machine }
import ./refusal { Refusal }
import ./saving { NotOurs, Saver }
import ./tests_csv

// Making the tests is a step of its own, since a signal may cut that short, but not their save.
pub type Tests { machine: read Machine, pub readonly count: Size, csv: Text }

pub fn Tests.of(analysis: Analysis) -> Tests {
  sequences = analysis.test_sequences()
  csv = tests_csv.write(analysis.machine, sequences)
  Tests { machine: analysis.machine, count: sequences.size, csv }
}

// The text is the file for tests of this table, which try all its reachable cells.
pub spec fn is_csv_for(machine: Machine, text: Str) -> Bool {
  any Analysis.test_sequences(of) returned sequences {
    of.machine == machine and text.bytes == csv_format.file(of.machine, sequences)
  }
}

// Earlier tests are replaced, but any other file is left alone. The editor gives its `saver`, since
// the table's file may have changed while it was open. A check has only just read that.
pub fn Tests.save(self, path: Path, table_path: Path, saver: Saver? = none) {
  is_table = is_table_file(path, table_path) catch e { fail cannot_save_in(path, "{e}") }
  if is_table { fail cannot_save_in(path, "that's the table's own file") }

  saving.replace_if(path, @csv, found => {
    // It's now our turn to write, so nobody can save newer tests between this look and ours.
    if saver is some(open) { confirm_unchanged(table_path, open, @machine) }
    found is not some(held) or tests_csv.is_only_tests(held)
  }) catch e {
    match e {
      Refusal(refusal) => fail refusal
      NotOurs(_) => fail cannot_save_in(path, "that file holds something else")
      io.Error(error) => fail cannot_save_in(path, "{error}")
    }
  }
}

// A pipe may have no path to compare, and a new table has nothing else.
fn is_table_file(path: Path, table_path: Path) -> Bool {
  if io.stat(table_path) is none {
    io.is_within(path, table_path)
  } else {
    io.is_same_file(path, table_path)
  }
}

// This looks again, since the screen's warning can be a moment behind.
fn confirm_unchanged(table_path: Path, saver: Saver, machine: Machine) {
  is_outdated = saver.is_outdated(table_path, machine) catch refusal {
    fail Refusal { message: "can't save tests: {refusal.message}" }
  }

  if is_outdated {
    fail Refusal { message: "can't save tests: the table's file has changed" }
  }
}

fn cannot_save_in(path: Path, reason: Str) -> Refusal {
  Refusal { message: "can't save tests in {path.display()}: {reason}" }
}
