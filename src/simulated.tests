// Helpers for running the real main on a simulated machine, where it can be killed or run twice.
import file_details
import io
import unix
import extra/tui
import server/scenarios { CommandResult, HostProcess, becomes_true, start_command }
import ./main

// How a check of a table with no failures ends.
pub const passed = CommandResult {
  stdout: "PASSED: every condition holds and no event is unhandled\n",
}

// Runs the scene on a machine whose only file is a.table, with this text.
pub fn with_table(text: Str, scene: fn()) {
  scenarios.run(main.main, autostart: false, files: [("a.table", text)], scene)
}

pub fn all_files() -> Map<Text, List<u8>> {
  scenarios.main_host().edit_disk(disk => copy disk.files)
}

pub fn make_link(at: Path, target: Path) {
  scenarios.main_host().run_function(() => file_details.make_symlink(target, at))
}

pub fn is_link(path: Path) -> Bool {
  scenarios.main_host().run_function(() => io.stat_no_follow(path))?.kind == :link
}

pub fn screen(editor: HostProcess) -> Text {
  var pane = tui.Pane.new(80, 24, 0)
  _ = pane.push(editor.terminal_output().bytes)
  pane.frame(0).text()
}

// Types the keys, and waits for the screen to show the text.
pub fn press(editor: HostProcess, keys: Str, expected: Str) {
  editor.type_text(keys)
  expect becomes_true(5s, () => screen(editor).contains(expected))
}

// Starts the editor, and waits for its screen to show the text.
pub fn open_editor(expected: Str, path: Str = "a.table") -> HostProcess {
  editor = start_command(path, has_terminal: true)
  press(editor, "", expected)
  editor
}

// The signals that the program catches, so that it can finish a save.
pub table Stop | signal: unix.SignalKind | exit_code: Int {
  term         | :term                   | 143
  interrupt    | :int                    | 130
  hangup       | :hup                    | 129
}
