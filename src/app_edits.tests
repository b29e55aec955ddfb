// Editing the table from the keyboard. cell_form.tests has the form for a cell, and
// conditions.tests has what's particular to conditions.
import ./samples
import ./session { Editor, down, escape, example, has_in_order, left, up }

test "a table can be built from nothing" {
  var editor = Editor.new("state idle")
  editor.press("oheat\rofan\recold\rsheating\ri")
  editor.press("k\rh" + down + "+\r")
  expect has_in_order(editor.press("cheat and not fan\r"), ["✗ Broken: never heat without fan"])
  expect editor.table_text() == """
    events cold
    outputs heat fan
    startup idle

    never heat without fan

    state idle
      cold: heating +heat

    state heating
      cold: ignore

    """
}

test "mending the failures from their list checks the table again after each edit" {
  var editor = example()
  expect has_in_order(editor.press("\t\r"), ["fail in heating", "Next state", "‹ fault ›", "heat"])
  screen = editor.press(down + "-\r")
  expect screen.contains("1 failure in 6 combinations") and screen.contains("✓ Holds: never fault")
  expect screen.contains("fail in cooldown is empty")
  expect editor.press("\rf" + up + "+" + up + left + "\r").contains("0 failures in 6 combinations")
  expect editor.table_text()
    == samples.thermostat_text()
      .replace("fail: ?", "fail: fault -fan +alarm")
      .replace("timer: ignore\n  fail: fault -fan", "timer: ignore\n  fail: fault -heat -fan")
}

test "i ignores an event and x empties its cell, and only the empty one is a failure" {
  var editor = example()
  expect editor.press("x").contains("✗ Unhandled: cold in idle")
  screen = editor.press("i")
  expect not screen.contains("Unhandled: cold in idle")

  // The heating can now only start by way of a fault.
  expect has_in_order(screen, ["5 events", "1 fail", "2 reset", "3 cold", "4 timer", "5 fail"])
}

test "edits can be undone and redone, until a new one is made" {
  var editor = example()
  expect editor.press("ixuu") == example().press("")
  expect editor.press("u").contains("nothing to undo")
  expect editor.press("U").contains("cold in idle is ignored")
  expect editor.press("lxU").contains("nothing to redo")
}

test "an answer that's refused stays in its box, to be corrected" {
  var editor = example()
  expect editor.press("sfan\r").contains("there's already an output called 'fan'")
  expect editor.press("_only\r").contains("! Unreachable: fan_only")
  expect editor.press("cpump\r").contains("there's no state or output called 'pump'")
  expect not editor.press(escape).contains("pump")
}

test "states, events, outputs and conditions can be renamed or reworded" {
  var editor = example()
  editor.press("hr2\r" + "kl\r2\r" + "\tr\x15heat and alarm\r" + "\tllr2\r")
  expect editor.table_text()
    == samples.thermostat_text()
      .replace("heat without fan", "heat and alarm")
      .replace("idle", "idle2")
      .replace("cold", "cold2")
      .replace("alarm", "alarm2")
}

test "x removes what's selected, unless something needs it" {
  var editor = example()
  expect editor.press("hx").contains("startup leads to 'idle'")
  expect editor.press("jjjjjx").contains("removed state standby")
  expect editor.press("").contains("✗ Unhandled: reset in fault")
  expect editor.press("\t\tlx").contains("a condition names 'fan'")
  expect editor.press("\t\tx").contains("removed never heat without fan")
  expect editor.press("\tx").contains("Outputs: heat alarm")
}

test "x removes the unreachable state or the event that's selected" {
  var editor = Editor.new("events a b\nstate idle\na: ignore\nb: idle\nstate lost\nstate spare")
  expect editor.press("\tj").contains("State spare can't be reached")
  editor.press("x" + "\t\tkkllx")
  expect editor.table_text()
    == "events a\nstartup idle\n\nstate idle\n  a: ignore\n\nstate lost\n  a: ?\n"
}

test "x removes the event that's selected, whichever that is" {
  event = each(0..5)
  var editor = example()
  editor.press("k" + "l".repeat(event) + "x")
  events = samples.thermostat().events
  expect editor.app.machine().events == events[..event] + events[event + 1..]
}

test "x and r act on the condition that's selected, whatever its verdict" {
  (keys, condition) =
    each(("\tj", "never fault and heat\n"), ("\tjjjj", "never heating and alarm\n"))
  (action, replacement) = each(("x", ""), ("r\x15alarm\r", "never alarm\n"))
  var editor = example()
  editor.press(keys + action)
  expect editor.table_text() == samples.thermostat_text().replace(condition, replacement)
}

test "m merges the selected twins, and nothing else" {
  var editor = example()
  editor.press("m\tm")
  expect editor.table_text() == samples.thermostat_text()
  expect has_in_order(editor.press("jjjm"), [
    "3 failures in 6 combinations",
    "merged standby into idle",
  ])
  expect not editor.table_text().contains("standby")
  expect editor.table_text().contains("reset: idle -heat -alarm")
}

test "m merges the second pair of twins if that's the one selected" {
  var editor = Editor.new(
    "events e\noutputs heat\nstate a\ne: b +heat\nstate b\ne: c -heat\nstate c\ne: d +heat\nstate d\ne: a -heat"
  )
  expect editor.press("\tjm").contains("merged d into b")
  expect editor.table_text()
    == "events e\noutputs heat\nstartup a\n\nstate a\n  e: b +heat\n\nstate b\n  e: c -heat\n\nstate c\n  e: b +heat\n"
}

test "three identical states are each offered with the first, and merged into it" {
  states = ["a", "b", "c"].map(name => "state {name}\ngo: a +x\n")
  var editor = Editor.new("events go\noutputs x\n" + states.join(""))
  screen = editor.press("")
  expect has_in_order(screen, ["Identical: b and a", "Identical: c and a"])
  expect screen.count("Identical") == 2
  expect editor.press("\tm").contains("merged b into a")
  expect editor.press("m").contains("merged c into a")
  expect editor.table_text() == "events go\noutputs x\nstartup a\n\nstate a\n  go: a +x\n"
}

test "a merge that's refused says why, and changes nothing" {
  text = samples.thermostat_text().replace("never heating and", "never standby and")
  var editor = Editor.new(text)
  expect editor.press("\tjjjm").contains("a condition names 'standby'")
  expect editor.table_text() == text
}
