// everystate FILE
//
// Edits and checks the table of states against events that's kept in FILE.
import cli
import io
import screen_io { ScreenIo }
import system
import terminal
import extra/term_ui as ui
import ./app { App }
import ./machine { Machine }
import ./table_file
import ./view

// Edits and checks a table of states against events. If FILE isn't there, it starts a new one.
data Options { file: cli.File }

Options is cli.Cli { file as "FILE" }

// How long the program has to finish after a signal such as SIGTERM.
const time_to_stop = 5s

// The mouse is left to the terminal, so that a sequence can be selected and copied.
const screen_options = ui.Options { uses_mouse: false, uses_alt: false }

type Failure { message: LogLine }

fn load(path: Path) -> Machine {
  text = io.read_text(path) catch e {
    if e.reason is :missing {
      return Machine.new("idle") catch _ { panic("idle is a good name") }
    }

    fail Failure { message: "can't read the table: {e}" }
  }

  table_file.read(text) catch e {
    fail Failure {
      message: match e {
        table_file.BadLine(line) => "line {line.number}: {system.unquoted_line(line.message)}"
        table_file.NoStates(_) => "the table has no state line"
      },
    }
  }
}

fn run(file: cli.File) -> ui.Ending {
  var app = App.new(load(file.path()))
  name = Text(file.text())
  (ending, received) = terminal.full_screen(time_to_stop, screen => with ScreenIo = screen.io() {
    ui.run(edit app, screen_options, (edit draft, edit provider) => with ui.View = edit provider {
      view.show(edit draft, name)
    })
  }) catch e {
    fail Failure { message: "can't use the terminal: {e}" }
  }

  // If a signal stopped the program, it exits by that signal once main has returned.
  if received is some(signal) { Signals.exit_with_signal(signal) }
  ending
}

fn main() -> u8 {
  options = cli.read<Options>("everystate") catch e { return cli.report(e) }
  ending = run(options.file) catch failure { return io.report(1, "everystate: {failure.message}") }
  match ending {
    :quit => 0
    :interrupted => 130  // as a shell reports Ctrl-C
  }
}
