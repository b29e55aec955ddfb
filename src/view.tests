// A Session runs the view with no terminal.
import ./analysis
import ./expected
import ./notation
import ./samples
import ./session {
  Editor, down, escape, example, has_in_order, left, right, roomy, single_spaced, up,
}
import ./table_file

test "an empty cell looks and reads differently from an ignored one" {
  var editor = example()
  expect editor.press("jjjll").contains("timer in cooldown → idle -fan")
  expect editor.press(right).contains("fail in cooldown is empty")
  expect editor.selection() == "? EMPTY"
  expect editor.press(right).contains("reset in cooldown is ignored on purpose")
  expect editor.selection() == "· ignore"
}

test "the cursor goes onto the headings, and stops at the edges" {
  var editor = example()
  expect editor.press(up + up).contains("Event cold")
  expect editor.press(left + left).contains("Startup → idle")
  expect editor.press(down.repeat(5))
    .contains("State fault is reached with 2 settings of the outputs: [alarm] [heat alarm]")
  expect editor.press("j".repeat(9) + "l".repeat(9)).contains("reset in standby")
}

test "the page keys go opposite ways down the table" {
  var editor = example()
  expect editor.press("\x1b[6~").contains("cold in standby")
  expect editor.press("\x1b[5~").contains("Event cold")
}

test "a small screen scrolls to the cursor, and marks what's out of sight" {
  var editor = Editor.new(samples.thermostat_text(), (40, 12))
  expect editor.press("").contains("›") and editor.press("").contains("↓")
  screen = editor.press("jjjjllll")
  expect editor.selection() == "standby -heat -alarm"
  expect screen.contains("‹") and screen.contains("↑")
}

test "a screen of any size can be drawn" (seed: u32, columns: u8, rows: u8) {
  text = table_file.write(samples.random_machine(seed))
  var editor = Editor.new(text, (Int(columns), Int(rows)))
  editor.press("jl")
}

test "the findings are listed, with the first failure's sequence" {
  screen = example().press("")
  expect has_in_order(screen, [
    "3 failures in 7 combinations",
    "✗ Broken: never heat without fan",
    "✗ Broken: never fault and heat",
    "✗ Unhandled: fail in cooldown",
    "= Identical: standby and idle",
    "✓ Holds: never heating and alarm",
  ])
  expect has_in_order(screen, [
    "Shortest sequence: 3 events",
    "0 startup → idle []",
    "1 cold    → purge [fan]",
    "2 timer   → heating [heat fan]",
    "3 fail    → fault [heat alarm]",
  ])
  expect has_in_order(screen, ["▶purge", "▶heating", "▶fault"]) and screen.count("▶") == 3
}

test "stepping through a sequence moves the table's cursor along it" {
  var editor = example()
  expect editor.press("\t").contains("fail in heating → fault -fan +alarm")
  expect editor.press(left).contains("timer in purge → heating +heat")
  expect editor.press(left.repeat(5)).contains("Startup → idle")
  expect has_in_order(editor.press(down + down), [
    "fail in cooldown is empty",
    "3 fail    → ? EMPTY",
  ])
  expect has_in_order(editor.press(down), [
    "State standby",
    "If both start with the same outputs on",
  ])
}

test "whatever is pressed, the results are fresh and undo leads back" (
  seed: u32,
  choices: List<u8>,
) {
  original = samples.random_machine(seed)
  var editor = Editor.new(table_file.write(original), (60, 20))
  editor.press("")
  for choice in choices.first_items(60) {
    events = editor.session.active_events().filter(event => event is not :key(:char('q'), _))
    editor.session.send_event(events[choice % events.size])
    editor.press("")
    expect editor.app.analysis.value == analysis.Analysis.of(table_file.read(editor.table_text()))
  }

  editor.press(escape)
  for _ in 0..choices.size { editor.app.undo() }
  expect editor.app.machine() == original
}

test "a new table says how to begin, and ? lists the keys" {
  var editor = Editor.new("state idle")
  expect editor.press("").contains("Press s to add a state")
  expect editor.press("?").contains("undo, redo")
  expect not editor.press("q").contains("undo, redo") and not editor.session.has_quit()
}

// Returns the words in each of the table's cells, a row at a time.
fn Editor.cells(edit self) -> List<List<Text>> {
  screen = @press("").replace("▶", "│")
  lines = screen.lines()
  List.filled_by(@app.machine().states.size, state => {
    (upper, lower) =
      (lines[3 + 2 * state].split_text("│").list(), lines[4 + 2 * state].split_text("│").list())
    List.filled_by(upper.size - 1, event => single_spaced("{upper[event + 1]} {lower[event + 1]}"))
  })
}

fn Editor.expect_to_show_the_model(edit self) {
  machine = table_file.read(@table_text())
  expect @cells() == machine.states.map(row => row.cells.map(cell => match cell {
    :empty => Text("? EMPTY")
    :ignore => Text("· ignore")
    :go(to) => notation.transition_text(machine, to)
  }))

  findings = expected.findings(machine)
  failure_count = findings.count(((headline, _)) => headline.starts_with("✗"))
  expect @press("").lines()[0].contains(" {failure_count.with_noun("failure", "failures")} in ")
  expect @panes().0 == findings.map(((headline, _)) => headline)

  while @app.focus is not :findings { @press("\t") }
  @press("k".repeat(@app.finding))
  for (_, detail) in findings {
    expect @panes().1 == detail
    @press("j")
  }
}

test "the screen has the model's cells, findings and sequences, before and after edits" (
  seed: u32,
  edits: List<u8>,
) {
  var editor = Editor.new(table_file.write(samples.random_machine(seed)), roomy)
  editor.expect_to_show_the_model()

  keys = ["\t", "h", "j", "k", "l", "x", "i", "m", "u", "U", "\r" + right + down + " \r"]
  for choice in edits.first_items(20) { editor.press(keys[choice % keys.size] + escape) }
  editor.expect_to_show_the_model()
}

test "a long sequence scrolls to the step that's selected" {
  var editor = Editor.new(samples.chain_text(21))
  expect has_in_order(editor.press("\t"), ["▶? EMPTY", "21 next    → ? EMPTY"])
  expect editor.press(left.repeat(11)).contains("10 next    → s10")
}

test "only a finished search with no failures is green" {
  table_text =
    "events next\noutputs heat\nnever heat\nstate a\nnext: b\nstate b\nnext: c\nstate c\n"
  (last_cell, budget, summary, finding, color) = each(
    ("next: a", 9, "0 failures", "Holds", tui.Color.green),
    ("next: a", 2, "UNFINISHED", "Undecided", tui.Color.yellow),
    ("next: a +heat", 9, "1 failure", "Broken", tui.Color.red),
  )
  var editor = Editor.new(table_text + last_cell, budget: budget)
  expect editor.style_of(summary).color == color and editor.style_of(finding).color == color
}

test "a table that has scrolled has the right names beside its cells" {
  var editor = Editor.new(samples.thermostat_text(), (40, 12))
  expect has_in_order(editor.press("jjjjllll"), [
    "‹fail",
    "│reset",
    "fault    │· ignore    │standby",
  ])
}

test "the last finding is selected when an edit shortens the list" {
  var editor = Editor.new("events a b\nstate idle")
  expect editor.press("\tj\t\t").contains("Finding 2 of 2")
  expect editor.press("i").contains("Finding 1 of 1")
}
