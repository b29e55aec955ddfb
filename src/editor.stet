// The full-screen editor, from opening a table to its last save.
import io
import screen_io { ScreenIo }
import tasks
import terminal
import extra/term_ui as ui
import ./app { App, Notice }
import ./autosave { OpenTable }
import ./command_line { Options }
import ./recovery
import ./refusal { Refusal }
import ./saving { Saver }
import ./table_file
import ./test_saving { Tests }
import ./view
import ./wording

// The mouse is left to the terminal, so that a sequence can be selected and copied.
const screen_options = ui.Options { uses_mouse: false, uses_alt: false }

pub fn run(options: Options) -> ui.Ending {
  path = options.file.path()
  tests_path: Path = if options.tests is some(file) { file.path() } else { "tests.csv" }
  (machine, saver) = saving.load(path)
  var open = OpenTable { app: App.new(machine), saver }, unsaved: Refusal? = none
  if recovery.notice(path, "{options.file.setting().parent_folder()}") is some(text) {
    open.app.notice = Notice { text, is_warning: true }
  }

  name = Text(options.file.text())
  (ending, received) = terminal.full_screen(
    saving.time_to_stop,
    screen => with ScreenIo = screen.io() {
      how = event_loop(path, tests_path, name, edit open)

      // Signals are only caught while the screen is open, so after that, one would cut this short.
      tasks.uncanceled(forever, () => autosave.keep_edits(path, edit open)) catch e { unsaved = e }
      how
    },
  ) catch e {
    fail Refusal { message: "can't use the terminal: {e}" }
  }

  // If a signal stopped the program, it exits by that signal once main has returned.
  if received is some(signal) { Signals.exit_with_signal(signal) }

  if unsaved is some(refusal) {
    Console.print(table_file.write(open.app.machine()))
    fail refusal
  }

  ending
}

fn event_loop(path: Path, tests_path: Path, name: Str, edit open: OpenTable) -> ui.Ending {
  ui.run(edit open, screen_options, (edit draft, edit provider) => with ui.View = edit provider {
    handle_event(path, tests_path, name, edit draft)
  })
}

// Draws the screen, and handles one key or timer.
fn handle_event(path: Path, tests_path: Path, name: Str, edit open: OpenTable) {
  claim before saving.replace_if(to, _, _) { to == path or to == tests_path }
  claim io.save_new never called

  if view.show(edit open.app, name, open.status) is :save_tests {
    save_tests(tests_path, path, open.saver, edit open.app)
  }

  autosave.save_if_due(path, edit open)
  autosave.watch_file(path, edit open)
}

// What the t key does.
fn save_tests(path: Path, table_path: Path, saver: Saver, edit app: App) {
  claim before saving.replace_if(_, text, _) { test_saving.is_csv_for(old app.machine(), text) }

  // A file is only written once the table's own has been found to hold nobody else's change.
  claim not (saving.replace_if returned _)
    or any saving.Saver.is_outdated(_, of, table) returned false {
      of == table_path and table == old app.machine()
    }

  tests = Tests.of(app.analysis) catch e { return app.refuse(e.message) }
  tests.save(path, table_path, saver) catch e { return app.refuse(e.message) }
  app.notice = Notice {
    text: "{wording.tests_summary(app.analysis, tests.count)} in {path.display()}",
  }
}
