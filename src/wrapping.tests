// Wrapping findings and steps: first in a pane by itself, and then on the screen.
import ./expected
import ./look
import ./samples
import ./session { Editor, ScreenRows, down, has_in_order, left, single_spaced }
import ./table_file

fn shown(text: Str, width: Size, height: Size = 9) -> List<Text> {
  Pane { width, height, indent: 2 }.visible_lines(1, 0, _ => Text(text)).map(line => line.text)
}

test "padding stays on a line that fits, and takes no room on one that doesn't" {
  expect shown(" 9 go    → on []", 16) == [" 9 go    → on []"]
  expect shown(" 9 go    → on []", 15) == [" 9 go → on []"]
  expect shown(" 9 go    → on []", 12) == [" 9 go → on", "  []"]
}

test "a name that fits its pane stays whole, at the cost of its indent and its brackets" {
  expect shown("1 [abcdef]", 10) == ["1 [abcdef]"]
  expect shown("1 → [abcdef]", 10) == ["1 →", "  [abcdef]"]
  expect shown("1 → [abcdefgh]", 10) == ["1 → [", "  abcdefgh", "  ]"]
  expect shown("1 → [abcdefghij]", 10) == ["1 → [", "abcdefghij", "  ]"]
  expect shown("1 → [abcdefghijk]", 10) == ["1 → [abcde", "  fghijk]"]
}

test "only an item that's taller than its pane ends in an ellipsis" {
  expect shown("1 one two six ten", 9, height: 2) == ["1 one two", "  six ten"]
  expect shown("1 one two six ten end", 9, height: 2) == ["1 one two", "  six …"]
  expect shown("1 one two six eleven", 9, height: 2) == ["1 one two", "  six …"]
  expect shown("1 abcdefghijk", 5, height: 2) == ["1 abc", "  de…"]
}

type Few = Int where 1 <= it <= 12

test "items of one line scroll as the table does" (count: Few, height: Few, choice: u8) {
  selected = choice % count
  lines = Pane { width: 9, height, indent: 2 }.visible_lines(count, selected, at => "{at}")
  first = look.first_visible(selected, count, height)
  expect lines.map(line => line.text) == List.filled_by(min(count, height), at => "{first + at}")
}

// Returns the panes' rows, without their titles. With those, they get 30% of the screen.
fn Editor.pane_rows(edit self) -> List<List<tui.Run>> {
  rows = @frame().runs()
  top = rows.find_where(row => row.any(run => run.text.contains("Finding ")))
    else panic("the list has a title")
  rows[top + 1..top + rows.size * 30 / 100]
}

// Returns the lines of the selected finding, and those of the selected step.
fn Editor.selected_lines(edit self) -> List<List<Text>> {
  var panes: List<List<Text>> = [[], []]
  for row in @pane_rows() {
    for at, run in row {
      if run.style.reverse { panes[min(at, 1)].push(run.text) }
    }
  }

  panes
}

test "long names can be read in full at 80 by 24, and Left still moves by one step" {
  var editor = Editor.new(samples.furnace_text)
  finding = "✗ Broken: never OUT_GAS_VALVE without OUT_BLOWER_FAN"
  editor.press("\t")
  expect editor.selected_lines().map(lines => single_spaced(lines.join(" ")))
    == [finding, "2 EV_FLAME_SENSOR_FAILED → ST_IDLE [OUT_GAS_VALVE]"]
  editor.press(left)
  expect editor.selected_lines().map(lines => single_spaced(lines.join(" ")))
    == [finding, "1 EV_TEMP_BELOW_SETPOINT → ST_HEATING [OUT_BLOWER_FAN OUT_GAS_VALVE]"]
}

test "at 200 columns, the same finding and its steps take a line each" {
  var editor = Editor.new(samples.furnace_text, (200, 24))
  expect has_in_order(editor.press("\t"), [
    "✗ Broken: never OUT_GAS_VALVE without OUT_BLOWER_FAN",
    "0 startup                → ST_IDLE []",
    "1 EV_TEMP_BELOW_SETPOINT → ST_HEATING [OUT_BLOWER_FAN OUT_GAS_VALVE]",
    "2 EV_FLAME_SENSOR_FAILED → ST_IDLE [OUT_GAS_VALVE]",
  ])
}

fn squeezed(text: Str) -> Text { text.replace(" ", "") }

// Returns the length of the name that the text begins with, or 0.
fn first_name_size(text: Str) -> Size { text.skip(0, name_characters) }

// Checks that the lines, which are padded to their pane's width, show this finding or step.
fn expect_to_be_wrapped(lines: [Text], text: Str, pane_height: Size) {
  width = lines[0].char_count()
  var rest = text
  for at, line in lines {
    if line.trim_end().ends_with("…") {
      expect at == pane_height - 1 and text.char_count() > width
      expect squeezed(rest).starts_with(squeezed(line).trim_suffix("…"))
      return
    }

    // A line is indented unless its name needs the room, and only began since the last was full.
    if at > 0 {
      first_word = line.words().first() else panic("a line is blank")
      expect line.starts_with(" ") or first_name_size(line) == width
      expect lines[at - 1].trim_end().char_count() + 1 + first_word.char_count() > width
    }

    for word in line.words() {
      rest = rest.trim_start().strip_prefix(word) else panic("{word} isn't next in {text}")
    }

    // The name that the line ends in, if any, has to end there too or be wider than the pane.
    shown = text.bytes[..text.size - rest.size].reversed().skip(0, name_characters)
    expect shown == 0 or first_name_size(rest) == 0 or shown + first_name_size(rest) > width
  }

  expect rest == ""
}

// Checks that a pane shows the selected item, and only whole ones around it.
fn Editor.expect_in_sight(edit self, pane: Size, items: [Text], selected: Size) {
  rows = @pane_rows().map(row => row.map(run => run.text).join("").char_list())
  panes = @selected_lines()
  expect_to_be_wrapped(panes[pane], items[selected], rows.size)

  var shown = Text()
  for row in rows {
    for column, c in row {
      if c != ' ' and (column < panes[0][0].char_count()) == (pane == 0) { shown.push_char(c) }
    }
  }

  var neighbors = List<Text>()
  for first in 0..=selected {
    for last in selected..items.size { neighbors.push(squeezed(items[first..last + 1].join(""))) }
  }

  expect neighbors.has(shown) or panes[pane].any(line => line.contains("…"))
}

type Columns = Int where 40 <= it <= 120

test "each finding and step can be read when it's selected, whatever the names and the screen" (
  seed: u32,
  columns: Columns,
  rows: ScreenRows,
) {
  machine = samples.with_long_names(samples.random_machine(seed), seed)
  var editor = Editor.new(table_file.write(machine), (columns, rows + 5))
  editor.press("\t")
  findings = expected.findings(machine)
  for position, (headline, detail) in findings {
    editor.expect_in_sight(0, findings.map(finding => finding.0), position)
    if headline.starts_with("✗") {
      steps = detail[1..]
      for step in reverse 0..steps.size {
        editor.expect_in_sight(1, steps, step)
        editor.press(left)
      }
    }

    editor.press(down)
  }
}
