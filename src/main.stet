// everystate FILE [--check] [--tests CSV]
//
// Edits and checks the table of states against events that's kept in FILE.
import cli
import io
import screen_io { ScreenIo }
import sockets
import system
import tasks
import terminal
import extra/term_ui as ui
import ./analysis { Analysis }
import ./app { App, Notice }
import ./autosave { OpenTable }
import ./recovery
import ./refusal { Refusal }
import ./report
import ./saving { Saver }
import ./table_file
import ./test_saving { Tests }
import ./view
import ./wording

// Edits and checks a table of states against events. If FILE isn't there, the editor starts a new
// one.
data Options {
  file: cli.File,
  check: Bool,       // check FILE, print the result and end, with exit code 1 unless it passes
  tests: cli.File?,  // where the t key saves test sequences (default: tests.csv), or --check does
}

Options is cli.Cli { file as "FILE", tests as "--tests CSV" }

// How long the program has to finish after a signal such as SIGTERM. A search that's under way has
// to end before the last save can start.
const time_to_stop = 10m

// The mouse is left to the terminal, so that a sequence can be selected and copied.
const screen_options = ui.Options { uses_mouse: false, uses_alt: false }

// Every write first looks at what the file holds, or else only takes a name that's free.
claim never uses files except [files.read, saving.replace_if, io.save_new]

// What the t key does.
fn save_tests(path: Path, table_path: Path, saver: Saver, edit app: App) {
  claim before saving.replace_if(_, text, _) { test_saving.is_csv_for(old app.machine(), text) }

  // A file is only written once the table's own has been found to hold nobody else's change.
  claim not (saving.replace_if returned _)
    or any saving.Saver.is_outdated(_, of, table) returned false {
      of == table_path and table == old app.machine()
    }

  tests = Tests.of(app.analysis) catch e { return app.refuse(e.message) }
  tests.save(path, table_path, saver) catch e { return app.refuse(e.message) }
  app.notice = Notice {
    text: "{wording.tests_summary(app.analysis, tests.count)} in {path.display()}",
  }
}

// Draws the screen, and handles one key or timer.
fn show(path: Path, tests_path: Path, name: Str, edit open: OpenTable) {
  claim before saving.replace_if(to, _, _) { to == path or to == tests_path }
  claim io.save_new never called

  if view.show(edit open.app, name, open.status) is :save_tests {
    save_tests(tests_path, path, open.saver, edit open.app)
  }

  autosave.save_if_due(path, edit open)
  autosave.watch_file(path, edit open)
}

fn run_editor(path: Path, tests_path: Path, name: Str, edit open: OpenTable) -> ui.Ending {
  ui.run(edit open, screen_options, (edit draft, edit provider) => with ui.View = edit provider {
    show(path, tests_path, name, edit draft)
  })
}

fn run(options: Options) -> ui.Ending {
  path = options.file.path()
  tests_path: Path = if options.tests is some(file) { file.path() } else { "tests.csv" }
  (machine, saver) = saving.load(path)
  var open = OpenTable { app: App.new(machine), saver }, unsaved: Refusal? = none
  if recovery.notice(path, "{options.file.setting().parent_folder()}") is some(text) {
    open.app.notice = Notice { text, is_warning: true }
  }

  name = Text(options.file.text())
  (ending, received) = terminal.full_screen(time_to_stop, screen => with ScreenIo = screen.io() {
    how = run_editor(path, tests_path, name, edit open)

    // Signals are only caught while the screen is open, so after that, one would cut this short.
    tasks.uncanceled(forever, () => autosave.keep_edits(path, edit open)) catch e { unsaved = e }
    how
  }) catch e {
    fail Refusal { message: "can't use the terminal: {e}" }
  }

  // If a signal stopped the program, it exits by that signal once main has returned.
  if received is some(signal) { Signals.exit_with_signal(signal) }

  if unsaved is some(refusal) {
    Console.print(table_file.write(open.app.machine()))
    fail refusal
  }

  ending
}

// Checks the table with no screen, and returns the exit code.
fn run_check(options: Options) -> u8 {
  // A build never goes on with a table that can go wrong, or without the tests that it asked for.
  claim if result == 0 {
    any saving.load_existing(from) returned table {
      from == options.file.path() and report.is_sound(table)
    }
  }

  claim if result == 0 and options.tests is not none { saving.replace_if returned _ }

  // Nor is it stopped without cause.
  claim result == 0
    or saving.load_existing failed _
    or save_check_tests failed _
    or any report.analyze(_, _) returned checked {
      not checked.is_finished() or not report.is_sound(checked.machine)
    }

  // It only writes the tests that were asked for, once it knows that they aren't the table's file.
  claim never uses files except [files.read, saving.replace_if]
  claim before saving.replace_if(to, _, _) {
    options.tests is some(file) and to == file.path() and any io.stat(table) returned found {
      table == options.file.path()
        and if found is none {
          any io.is_within(inner, outer) returned false { inner == to and outer == table }
        } else {
          any io.is_same_file(first, second) returned false { first == to and second == table }
        }
    }
  }

  claim never uses Stdin
  claim never uses Terminal

  path = options.file.path()
  machine = saving.load_existing(path) catch problem { return complain(problem) }
  checked = report.analyze(machine)

  // The tests come first, since printing ends the program if its reader has gone.
  var refusal: Refusal? = none
  if options.tests is some(file) {
    save_check_tests(file.path(), path, checked) catch e { refusal = e }
  }

  report.print(checked)
  if refusal is some(reason) { return complain(reason) }
  if report.has_passed(checked) { 0 } else { 1 }
}

// A signal would leave the save's hidden file behind, so it has to wait until that's gone. At any
// other time it ends a check at once.
fn save_check_tests(path: Path, table_path: Path, checked: Analysis) {
  claim before saving.replace_if(_, text, _) { test_saving.is_csv_for(checked.machine, text) }

  tests = Tests.of(checked)
  var refusal: Refusal? = none
  (_, received) = sockets.until_signal([:term, :int, :hup], time_to_stop, () => {
    tasks.uncanceled(forever, () => tests.save(path, table_path)) catch e { refusal = e }
  })

  if received is some(signal) {
    Signals.exit_with_signal(signal)
    tasks.quit(signal.exit_code())
  }

  if refusal is some(reason) { fail reason }
}

fn complain(refusal: Refusal) -> u8 {
  io.report(1, "everystate: {system.unquoted_line(refusal.message)}")
}

fn main() -> u8 {
  options = cli.read<Options>("everystate") catch e { return cli.report(e) }
  if options.check { return run_check(options) }
  ending = run(options) catch refusal { return complain(refusal) }
  match ending {
    :quit => 0
    :interrupted => 130  // as a shell reports Ctrl-C
  }
}
