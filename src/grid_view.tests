// The table on the screen, and its cursor.
import ./samples
import ./session { Editor, down, example, has_in_order, left, right, up }

test "an empty cell looks and reads differently from an ignored one" {
  var editor = example()
  expect editor.press("jjjll").contains("timer in cooldown → idle -fan")
  expect editor.press(right).contains("fail in cooldown is empty")
  expect editor.selection() == "? EMPTY"
  expect editor.press(right).contains("reset in cooldown is ignored on purpose")
  expect editor.selection() == "· ignore"
}

test "the cursor goes onto the headings, and stops at the edges" {
  var editor = example()
  expect editor.press(up + up).contains("Event cold")
  expect editor.press(left + left).contains("Startup → idle")
  expect editor.press(down.repeat(5))
    .contains("State fault is reached with 2 settings of the outputs: [alarm] [heat alarm]")
  expect editor.press("j".repeat(9) + "l".repeat(9)).contains("reset in standby")
}

test "the page keys go opposite ways down the table" {
  var editor = example()
  expect editor.press("\x1b[6~").contains("cold in standby")
  expect editor.press("\x1b[5~").contains("Event cold")
}

test "a small screen scrolls to the cursor, and marks what's out of sight" {
  var editor = Editor.new(samples.thermostat_text(), (40, 12))
  expect editor.press("").contains("›") and editor.press("").contains("↓")
  screen = editor.press("jjjjllll")
  expect editor.selection() == "standby -heat -alarm"
  expect screen.contains("‹") and screen.contains("↑")
}

test "a table that has scrolled has the right names beside its cells" {
  var editor = Editor.new(samples.thermostat_text(), (40, 12))
  expect has_in_order(editor.press("jjjjllll"), [
    "‹fail",
    "│reset",
    "fault    │· ignore    │standby",
  ])
}
