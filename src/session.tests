// Helpers for pressing keys and reading the screen. A Session runs the view with no terminal, and
// no files.
import extra/term_ui as ui
import extra/tui
import ./analysis
import ./app { App }
import ./file_status { FileStatus }
import ./samples
import ./table_file
import ./view

pub const up = "\x1b[A"
pub const down = "\x1b[B"
pub const right = "\x1b[C"
pub const left = "\x1b[D"
pub const escape = "\x1b"

// Every cell and finding of a sample table fits on a screen of this size.
pub const roomy = (240, 120)

// The cell form's border and its help leave two lines on the shortest of these.
pub type ScreenRows = Int where 7 <= it <= 30

pub data Editor { app: App, session: ui.Session }

pub fn Editor.new(
  table_text: Str,
  size: (Int, Int) = (80, 24),
  budget: Size = analysis.first_budget,
) -> Editor {
  Editor { app: App.new(table_file.read(table_text), budget), session: ui.Session.new(size) }
}

pub fn example() -> Editor { Editor.new(samples.thermostat_text()) }

pub fn Editor.frame(edit self) -> tui.Frame {
  @session.render((edit provider) => with ui.View = edit provider {
    _ = view.show(edit @app, "my.table", FileStatus.new())
  })
}

// Types the keys, and returns the text on the screen.
pub fn Editor.press(edit self, keys: Str) -> ignorable Text {
  @session.send_keys(keys, uses_alt: false)
  @frame().text()
}

pub fn Editor.table_text(self) -> Text { table_file.write(@app.machine()) }

// Returns the words that are drawn in reverse video.
pub fn Editor.selection(edit self) -> Text {
  ui.highlighted_text(@frame()).words().list().join(" ")
}

// Returns the style of the first piece of the screen that has this text.
pub fn Editor.style_of(edit self, text: Str) -> tui.Style {
  for row in @frame().runs() {
    if row.first_where(run => run.text.contains(text)) is some(run) { return run.style }
  }

  panic("the screen doesn't show {text}")
}

// Returns the lines of the two panes below the table, without the list's title. The screen has to
// be `roomy`.
pub fn Editor.panes(edit self) -> (List<Text>, List<Text>) {
  screen = @press("")
  lines = screen.lines()
  top = lines.find_where(line => line.starts_with("─")) else panic("the panes have a title")
  var list = List<Text>(), detail = List<Text>()
  for line in lines[top..roomy.1 - 1] {
    var halves = [Text(), Text()]
    for column, c in line.char_list() {
      if c != '─' { halves[2 * column / roomy.0].push_char(c) }
    }

    if not halves[0].is_blank() { list.push(single_spaced(halves[0])) }
    if not halves[1].is_blank() { detail.push(single_spaced(halves[1])) }
  }

  (list[1..], detail)
}

// Whether these pieces of text are on the screen, in this order.
pub fn has_in_order(screen: Str, pieces: [Str]) -> Bool {
  var rest = screen
  for piece in pieces { rest = rest.cut_text(piece).1 else return false }
  true
}

pub fn single_spaced(text: Str) -> Text { text.words().list().join(" ") }
