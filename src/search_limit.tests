// What a search that stops early reports, and how far it can be taken.
import extra/tui
import ./samples
import ./session { Editor, example, has_in_order }

test "an unfinished search says so, and + carries it on" {
  var editor = Editor.new(samples.thermostat_text(), budget: 2)
  screen = editor.press("")
  expect screen.contains("UNFINISHED")
    and screen.contains("Undecided")
    and not screen.contains("Holds")
  expect editor.press("+++") == example().press("")
}

test "a state that an unfinished search hasn't got to isn't called unreachable" {
  var editor = Editor.new(samples.thermostat_text(), budget: 2)
  expect editor.press("hjj").contains("State heating hasn't been reached so far")
  expect editor.press("kk").contains("State idle is reached with 1 setting of the outputs so far")
}

test "each undecided condition is listed, and the cursor follows one that + breaks" {
  var editor = Editor.new(samples.thermostat_text(), budget: 2)
  expect has_in_order(editor.press("\t"), [
    "Undecided: never heat without fan",
    "Undecided: never fault and heat",
    "Undecided: never heating and alarm",
  ])
  expect editor.press("+++").contains("fail in heating → fault")
}

test "each + doubles the number of combinations" {
  var editor = Editor.new(samples.ring_text(20), budget: 3)
  expect editor.press("+").contains("UNFINISHED: 0 failures in the first 6 combinations")
  expect editor.press("+").contains("UNFINISHED: 0 failures in the first 12 combinations")
  expect editor.press("+").contains("  0 failures in 20 combinations")
}

// Returns an editor whose search has stopped at 3 of 200 combinations.
fn with_long_search() -> Editor { Editor.new(samples.ring_text(200) + "never s199", budget: 3) }

test "+ searches further four times, and then says that the limit has been reached" {
  var editor = with_long_search()
  expect has_in_order(editor.press("+++"), ["first 24 combinations", "Press +", "+ search further"])
  expect editor.press("+").contains("UNFINISHED: 0 failures in the first 48 combinations")
  expect has_in_order(editor.press("+".repeat(20)), [
    "UNFINISHED: 0 failures in the first 48 combinations",
    "the search's limit has been reached",
    "Undecided: never s199",
  ])
}

test "at the limit, nothing on the screen advises pressing +" {
  var editor = with_long_search()
  expect not editor.press("++++" + each("", "+", "\t", "?")).contains("+")
}

test "only a key that starts a new search lifts the limit" {
  (keys, is_lifted) = each(("x", true), ("xu", true), ("\r\r", false), ("u", false), ("j\t", false))
  var editor = with_long_search()
  expect editor.press("++++" + keys + "?").contains("search further") == is_lifted
}

// Returns an editor with one combination and a budget of 3. Its first condition has 2 ways to
// stand, and its second has 2 to the power of `count`, the last of which breaks it.
fn with_many_sinces(count: Size) -> Editor {
  conditions = "never @e0 without (@e0 since @r)\nnever {samples.all_heard(count)}"
  Editor.new(samples.listener_text(count) + conditions, budget: 3)
}

test "an undecided condition makes the top line say UNFINISHED, until + decides it" {
  var editor = with_many_sinces(4)
  unfinished = ["UNFINISHED: 0 failures in 1 combination", "Undecided", "Holds", "+ search further"]
  expect has_in_order(editor.press(""), unfinished) and has_in_order(editor.press("++"), unfinished)
  expect editor.style_of("UNFINISHED").color == tui.Color.yellow

  screen = editor.press("+")
  expect has_in_order(screen, ["  1 failure in 1 combination", "Shortest sequence: 4 events"])
  expect not screen.contains("UNFINISHED") and not screen.contains("search further")
}

test "a condition gets the same four presses of +" {
  var editor = with_many_sinces(7)
  expect not editor.press("++++").contains("+")
  expect has_in_order(editor.press("+".repeat(20)), [
    "UNFINISHED: 0 failures in 1 combination",
    "the search's limit has been reached",
    "Undecided",
  ])
}
