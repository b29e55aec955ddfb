// The screen as a whole. Each of its parts has a file of tests too.
import ./analysis
import ./expected
import ./notation
import ./samples
import ./session { Editor, down, escape, right, roomy, single_spaced }
import ./table_file

test "a new table says how to begin, and ? lists the keys" {
  var editor = Editor.new("state idle")
  expect editor.press("").contains("Press s to add a state")
  expect editor.press("?").contains("undo, redo")
  expect not editor.press("q").contains("undo, redo") and not editor.session.has_quit()
}

test "only a finished search with no failures is green" {
  table_text =
    "events next\noutputs heat\nnever heat\nstate a\nnext: b\nstate b\nnext: c\nstate c\n"
  (last_cell, budget, summary, finding, color) = each(
    ("next: a", 9, "0 failures", "Holds", tui.Color.green),
    ("next: a", 2, "UNFINISHED", "Undecided", tui.Color.yellow),
    ("next: a +heat", 9, "1 failure", "Broken", tui.Color.red),
  )
  var editor = Editor.new(table_text + last_cell, budget: budget)
  expect editor.style_of(summary).color == color and editor.style_of(finding).color == color
}

test "a screen of any size can be drawn" (seed: u32, columns: u8, rows: u8) {
  text = table_file.write(samples.random_machine(seed))
  var editor = Editor.new(text, (Int(columns), Int(rows)))
  editor.press("jl")
}

test "whatever is pressed, the results are fresh and undo leads back" (
  seed: u32,
  choices: List<u8>,
) {
  original = samples.random_machine(seed)
  var editor = Editor.new(table_file.write(original), (60, 20))
  editor.press("")
  for choice in choices.first_items(60) {
    events = editor.session.active_events().filter(event => event is not :key(:char('q'), _))
    editor.session.send_event(events[choice % events.size])
    editor.press("")
    expect editor.app.analysis.value == analysis.Analysis.of(table_file.read(editor.table_text()))
  }

  editor.press(escape)
  for _ in 0..choices.size { editor.app.undo() }
  expect editor.app.machine() == original
}

// Returns the words in each of the table's cells, a row at a time.
fn Editor.cells(edit self) -> List<List<Text>> {
  screen = @press("").replace("▶", "│")
  lines = screen.lines()
  List.filled_by(@app.machine().states.size, state => {
    (upper, lower) =
      (lines[3 + 2 * state].split_text("│").list(), lines[4 + 2 * state].split_text("│").list())
    List.filled_by(upper.size - 1, event => single_spaced("{upper[event + 1]} {lower[event + 1]}"))
  })
}

fn Editor.expect_to_show_the_model(edit self) {
  machine = table_file.read(@table_text())
  expect @cells() == machine.states.map(row => row.cells.map(cell => match cell {
    :empty => Text("? EMPTY")
    :ignore => Text("· ignore")
    :go(to) => notation.transition_text(machine, to)
  }))

  findings = expected.findings(machine)
  failure_count = findings.count(((headline, _)) => headline.starts_with("✗"))
  expect @press("").lines()[0].contains(" {failure_count.with_noun("failure", "failures")} in ")
  expect @panes().0 == findings.map(((headline, _)) => headline)

  while @app.focus is not :findings { @press("\t") }
  @press("k".repeat(@app.finding))
  for (_, detail) in findings {
    expect @panes().1 == detail
    @press("j")
  }
}

test "the screen has the model's cells, findings and sequences, before and after edits" (
  seed: u32,
  edits: List<u8>,
) {
  var editor = Editor.new(table_file.write(samples.random_machine(seed)), roomy)
  editor.expect_to_show_the_model()

  keys = ["\t", "h", "j", "k", "l", "x", "i", "m", "u", "U", "\r" + right + down + " \r"]
  for choice in edits.first_items(20) { editor.press(keys[choice % keys.size] + escape) }
  editor.expect_to_show_the_model()
}
