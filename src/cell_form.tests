// The form that edits a cell or startup, on the screen.
import ./samples
import ./session {
  Editor, ScreenRows, down, escape, example, has_in_order, left, right, single_spaced, up,
}

test "a form opens on what's there, and accepting it as it is changes nothing" {
  text = samples.thermostat_text().replace("startup idle", "startup fault -heat +alarm")
  var editor = Editor.new(text)
  expect has_in_order(editor.press("kh\r"), [
    "‹ fault ›", "heat", "- switch off", "fan", "· leave", "alarm", "+ switch on",
  ])
  expect editor.press("\r").contains("» fault") and editor.table_text() == text
}

test "startup is edited from the table's corner" {
  var editor = example()
  expect editor.press("kh\rh" + down + " \r").contains("Startup → heating +heat")
  expect editor.press("").contains("Shortest sequence: 0 events")
}

test "Escape leaves a cell as it was, and a dialog takes the table's keys" {
  var editor = example()
  editor.press("jjjlll\rqxu" + right + escape)
  expect editor.table_text() == samples.thermostat_text() and not editor.session.has_quit()
}

test "Left and Right go opposite ways round the next states" {
  expect example().press("\r" + left + left).contains("‹ standby ›")
  expect example().press("\r" + right).contains("‹ heating ›")
}

// Returns a table with one cell, and with outputs called o0, o1 and so on.
fn with_outputs(count: Size) -> Text {
  outputs = List.filled_by(count, output => "o{output}").join(" ")
  "events e\noutputs {outputs}\nstate idle\ne: idle\nstate jammed"
}

test "a letter doesn't change the next state where it can't be seen" {
  var editor = Editor.new(with_outputs(12))
  expect editor.press("\r" + up + "j").contains("‹ jammed ›")
}

test "the form's selected line is in sight on a short screen" {
  var editor = Editor.new(with_outputs(10), (80, 12))
  expect editor.press("\r" + up + "+").contains("‹ + switch on ›")
}

type OutputCount = Int where 1 <= it <= 30

test "all that a key can change in the form is in sight" (
  output_count: OutputCount,
  rows: ScreenRows,
  choices: List<u8>,
) {
  var editor = Editor.new(with_outputs(output_count), (80, rows))
  editor.press("\r")
  keys = [up, down, down.repeat(7), left, right, "+", "-", "i", "j"]
  for choice in choices.first_items(20) {
    screen = single_spaced(editor.press(keys[choice % keys.size]))
    some(:cell(form)) = editor.app.dialog else panic("none of the keys closes the form")
    next_state = "Next state ‹ {editor.app.machine().states[form.transition.next].name} ›"
    expect screen.contains(next_state)

    selected = if form.output is some(output) {
      "o{output} ‹ " + match form.transition.switches[output] {
        :keep => "· leave as it is ›"
        :on => "+ switch on ›"
        :off => "- switch off ›"
      }
    } else {
      next_state
    }

    expect editor.selection().contains(selected)
  }
}
