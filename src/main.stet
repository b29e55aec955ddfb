// everystate FILE [--check] [--tests CSV]
//
// Edits and checks the table of states against events that's kept in FILE.
import cli
import io
import screen_io { ScreenIo }
import sockets
import system
import tasks
import terminal
import extra/term_ui as ui
import ./analysis { Analysis }
import ./app { App, Notice }
import ./file_status { FileStatus }
import ./recovery
import ./refusal { Refusal }
import ./report
import ./saving { Saver }
import ./table_file
import ./test_saving { Tests }
import ./view
import ./wording

// Edits and checks a table of states against events. If FILE isn't there, the editor starts a new
// one.
data Options {
  file: cli.File,
  check: Bool,       // check FILE, print the result and end, with exit code 1 unless it passes
  tests: cli.File?,  // where the t key saves test sequences (default: tests.csv), or --check does
}

Options is cli.Cli { file as "FILE", tests as "--tests CSV" }

// How long the program has to finish after a signal such as SIGTERM. A search that's under way has
// to end before the last save can start.
const time_to_stop = 10m

// The mouse is left to the terminal, so that a sequence can be selected and copied.
const screen_options = ui.Options { uses_mouse: false, uses_alt: false }

// How long to wait before trying a failed save again.
const retry_interval = 2s

// How often to look for someone else's change, which has to be on the screen within 3 seconds.
const watch_interval = 1s

// Every write first looks at what the file holds, or else only takes a name that's free.
claim never uses files except [files.read, saving.replace_if, io.save_new]

type State { app: App, saver: Saver, status: FileStatus = FileStatus.new() }

fn save_changes(path: Path, edit state: State) {
  // A revision only counts as saved once its table has been.
  claim state.status.saved_revision
    == if succeeds { state.app.revision } else { old state.status.saved_revision }
  claim if succeeds and state.status.saved_revision != old state.status.saved_revision {
    any saving.Saver.save(_, to, table) returned _ { to == path and table == state.app.machine() }
  }

  if state.status.saved_revision == state.app.revision { return }
  state.saver.save(path, state.app.machine())
  state.status.note_save(state.app.revision)
}

// Saves after every edit. If that fails, editing goes on under a warning.
fn autosave(path: Path, edit state: State) {
  is_edited = ui.has_changed("revision", "{state.app.revision}")
  is_retry_due = state.status.has_failed_save() and ui.every("retry", retry_interval)
  if is_edited or is_retry_due {
    save_changes(path, edit state) catch e { state.status.note_failed_save(e.message) }
  }
}

fn watch_file(path: Path, edit state: State) {
  if ui.every("watch", watch_interval) {
    // While the file can't be read, what we last saw of it stands.
    is_outdated = state.saver.is_outdated(path, state.app.machine()) catch _ { return }
    state.status.note_look(is_outdated)
  }
}

// The last save. If it fails, the table goes into a recovery file, and the failure says where.
fn keep_edits(path: Path, edit state: State) {
  claim if succeeds {
    state.status.saved_revision == state.app.revision and recovery.write never called
  } else {
    recovery.write called
  }

  claim before saving.replace_if(to, _, _) { to == path }
  claim before recovery.write(beside, table) { beside == path and table == old state.app.machine() }

  save_changes(path, edit state) catch problem {
    unsaved = "can't save the table, so it's printed above: {problem.message}"
    kept_in = recovery.write(path, state.app.machine()) catch e {
      fail Refusal { message: "{unsaved}. A recovery file can't be written either: {e.message}" }
    }

    // A LogLine puts quotes around a name that isn't one plain word.
    kept: LogLine = "It's also kept in {kept_in.display()}"
    fail Refusal { message: "{unsaved}. {kept}" }
  }
}

// What the t key does.
fn save_tests(path: Path, table_path: Path, saver: Saver, edit app: App) {
  claim before saving.replace_if(_, text, _) { test_saving.is_csv_for(old app.machine(), text) }

  // A file is only written once the table's own has been found to hold nobody else's change.
  claim not (saving.replace_if returned _)
    or any saving.Saver.is_outdated(_, of, table) returned false {
      of == table_path and table == old app.machine()
    }

  tests = Tests.of(app.analysis) catch e { return app.refuse(e.message) }
  tests.save(path, table_path, saver) catch e { return app.refuse(e.message) }
  app.notice = Notice {
    text: "{wording.tests_summary(app.analysis, tests.count)} in {path.display()}",
  }
}

// Draws the screen, and handles one key or timer.
fn show(path: Path, tests_path: Path, name: Str, edit state: State) {
  claim before saving.replace_if(to, _, _) { to == path or to == tests_path }
  claim io.save_new never called

  if view.show(edit state.app, name, state.status) is :save_tests {
    save_tests(tests_path, path, state.saver, edit state.app)
  }

  autosave(path, edit state)
  watch_file(path, edit state)
}

fn run_editor(path: Path, tests_path: Path, name: Str, edit state: State) -> ui.Ending {
  ui.run(edit state, screen_options, (edit draft, edit provider) => with ui.View = edit provider {
    show(path, tests_path, name, edit draft)
  })
}

fn run(options: Options) -> ui.Ending {
  path = options.file.path()
  tests_path: Path = if options.tests is some(file) { file.path() } else { "tests.csv" }
  (machine, saver) = saving.load(path)
  var state = State { app: App.new(machine), saver }, unsaved: Refusal? = none
  if recovery.notice(path, "{options.file.setting().parent_folder()}") is some(text) {
    state.app.notice = Notice { text, is_warning: true }
  }

  name = Text(options.file.text())
  (ending, received) = terminal.full_screen(time_to_stop, screen => with ScreenIo = screen.io() {
    how = run_editor(path, tests_path, name, edit state)

    // Signals are only caught while the screen is open, so after that, one would cut this short.
    tasks.uncanceled(forever, () => keep_edits(path, edit state)) catch e { unsaved = e }
    how
  }) catch e {
    fail Refusal { message: "can't use the terminal: {e}" }
  }

  // If a signal stopped the program, it exits by that signal once main has returned.
  if received is some(signal) { Signals.exit_with_signal(signal) }

  if unsaved is some(refusal) {
    Console.print(table_file.write(state.app.machine()))
    fail refusal
  }

  ending
}

// Checks the table with no screen, and returns the exit code.
fn run_check(options: Options) -> u8 {
  // A build never goes on with a table that can go wrong, or without the tests that it asked for.
  claim if result == 0 {
    any saving.load_existing(from) returned table {
      from == options.file.path() and report.is_sound(table)
    }
  }

  claim if result == 0 and options.tests is not none { saving.replace_if returned _ }

  // Nor is it stopped without cause.
  claim result == 0
    or saving.load_existing failed _
    or save_check_tests failed _
    or any report.analyze(_, _) returned checked {
      not checked.is_finished() or not report.is_sound(checked.machine)
    }

  // It only writes the tests that were asked for, once it knows that they aren't the table's file.
  claim never uses files except [files.read, saving.replace_if]
  claim before saving.replace_if(to, _, _) {
    options.tests is some(file) and to == file.path() and any io.stat(table) returned found {
      table == options.file.path()
        and if found is none {
          any io.is_within(inner, outer) returned false { inner == to and outer == table }
        } else {
          any io.is_same_file(first, second) returned false { first == to and second == table }
        }
    }
  }

  claim never uses Stdin
  claim never uses Terminal

  path = options.file.path()
  machine = saving.load_existing(path) catch problem { return complain(problem) }
  checked = report.analyze(machine)

  // The tests come first, since printing ends the program if its reader has gone.
  var refusal: Refusal? = none
  if options.tests is some(file) {
    save_check_tests(file.path(), path, checked) catch e { refusal = e }
  }

  report.print(checked)
  if refusal is some(reason) { return complain(reason) }
  if report.has_passed(checked) { 0 } else { 1 }
}

// A signal would leave the save's hidden file behind, so it has to wait until that's gone. At any
// other time it ends a check at once.
fn save_check_tests(path: Path, table_path: Path, checked: Analysis) {
  claim before saving.replace_if(_, text, _) { test_saving.is_csv_for(checked.machine, text) }

  tests = Tests.of(checked)
  var refusal: Refusal? = none
  (_, received) = sockets.until_signal([:term, :int, :hup], time_to_stop, () => {
    tasks.uncanceled(forever, () => tests.save(path, table_path)) catch e { refusal = e }
  })

  if received is some(signal) {
    Signals.exit_with_signal(signal)
    tasks.quit(signal.exit_code())
  }

  if refusal is some(reason) { fail reason }
}

fn complain(refusal: Refusal) -> u8 {
  io.report(1, "everystate: {system.unquoted_line(refusal.message)}")
}

fn main() -> u8 {
  options = cli.read<Options>("everystate") catch e { return cli.report(e) }
  if options.check { return run_check(options) }
  ending = run(options) catch refusal { return complain(refusal) }
  match ending {
    :quit => 0
    :interrupted => 130  // as a shell reports Ctrl-C
  }
}
