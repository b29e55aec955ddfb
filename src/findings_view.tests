// The list of findings, and the sequence beside it. wrapping.tests has their long lines.
import ./samples
import ./session { Editor, down, example, has_in_order, left }

test "the findings are listed, with the first failure's sequence" {
  screen = example().press("")
  expect has_in_order(screen, [
    "3 failures in 7 combinations",
    "✗ Broken: never heat without fan",
    "✗ Broken: never fault and heat",
    "✗ Unhandled: fail in cooldown",
    "= Identical: standby and idle",
    "✓ Holds: never heating and alarm",
  ])
  expect has_in_order(screen, [
    "Shortest sequence: 3 events",
    "0 startup → idle []",
    "1 cold    → purge [fan]",
    "2 timer   → heating [heat fan]",
    "3 fail    → fault [heat alarm]",
  ])
  expect has_in_order(screen, ["▶purge", "▶heating", "▶fault"]) and screen.count("▶") == 3
}

test "stepping through a sequence moves the table's cursor along it" {
  var editor = example()
  expect editor.press("\t").contains("fail in heating → fault -fan +alarm")
  expect editor.press(left).contains("timer in purge → heating +heat")
  expect editor.press(left.repeat(5)).contains("Startup → idle")
  expect has_in_order(editor.press(down + down), [
    "fail in cooldown is empty",
    "3 fail    → ? EMPTY",
  ])
  expect has_in_order(editor.press(down), [
    "State standby",
    "If both start with the same outputs on",
  ])
}

test "a long sequence scrolls to the step that's selected" {
  var editor = Editor.new(samples.chain_text(21))
  expect has_in_order(editor.press("\t"), ["▶? EMPTY", "21 next    → ? EMPTY"])
  expect editor.press(left.repeat(11)).contains("10 next    → s10")
}

test "the last finding is selected when an edit shortens the list" {
  var editor = Editor.new("events a b\nstate idle")
  expect editor.press("\tj\t\t").contains("Finding 2 of 2")
  expect editor.press("i").contains("Finding 1 of 1")
}
