// `--check`, which checks a table with no screen, saves its tests if it's asked to, and ends.
import io
import sockets
import tasks
import ./analysis { Analysis }
import ./command_line { Options, complain }
import ./refusal { Refusal }
import ./report
import ./saving
import ./test_saving { Tests }

// Returns the exit code.
pub fn run(options: Options) -> u8 {
  // A build never goes on with a table that can go wrong, or without the tests that it asked for.
  claim if result == 0 {
    any saving.load_existing(from) returned table {
      from == options.file.path() and report.cannot_fail(table)
    }
  }

  claim if result == 0 and options.tests is not none { saving.replace_if returned _ }

  // Nor is it stopped without cause.
  claim result == 0
    or saving.load_existing failed _
    or save_tests failed _
    or any Analysis.up_to_the_limit(_, _) returned checked {
      not checked.is_finished() or not report.cannot_fail(checked.machine)
    }

  // It only writes the tests that were asked for, once it knows that they aren't the table's file.
  claim never uses files except [files.read, saving.replace_if]
  claim before saving.replace_if(to, _, _) {
    options.tests is some(file) and to == file.path() and any io.stat(table) returned found {
      table == options.file.path()
        and if found is none {
          any io.is_within(inner, outer) returned false { inner == to and outer == table }
        } else {
          any io.is_same_file(first, second) returned false { first == to and second == table }
        }
    }
  }

  claim never uses Stdin
  claim never uses Terminal

  path = options.file.path()
  machine = saving.load_existing(path) catch problem { return complain(problem) }
  checked = Analysis.up_to_the_limit(machine)

  // The tests come first, since printing ends the program if its reader has gone.
  var refusal: Refusal? = none
  if options.tests is some(file) {
    save_tests(file.path(), path, checked) catch e { refusal = e }
  }

  report.print(checked)
  if refusal is some(reason) { return complain(reason) }
  if report.has_passed(checked) { 0 } else { 1 }
}

// A signal would leave the save's hidden file behind, so it has to wait until that's gone. At any
// other time it ends a check at once.
fn save_tests(path: Path, table_path: Path, checked: Analysis) {
  claim before saving.replace_if(_, text, _) { test_saving.is_csv_for(checked.machine, text) }

  tests = Tests.of(checked)
  var refusal: Refusal? = none
  (_, received) = sockets.until_signal([:term, :int, :hup], saving.time_to_stop, () => {
    tasks.uncanceled(forever, () => tests.save(path, table_path)) catch e { refusal = e }
  })

  if received is some(signal) {
    Signals.exit_with_signal(signal)
    tasks.quit(signal.exit_code())
  }

  if refusal is some(reason) { fail reason }
}
