// What a search that stops early reports, and how far it can be taken.
import system { FakeStdout }
import extra/tui
import ./report
import ./samples
import ./session { Editor, example, has_in_order }
import ./simulated { passed }
import ./table_file

fn listener(conditions: Str) -> Machine { table_file.read(samples.listener_text(3) + conditions) }

test "a combination counts once for each way that the condition's since parts can stand" {
  (condition, ways) = each(
    ("+s and @e0", 1),
    ("@e0 without (@e0 since @r)", 2),
    ("@r and (@e0 since @r) and (@e0 since @r)", 2),
    ("-s and (@e0 since @r) and (@e1 since @r) and (@e2 since @r)", 8),
  )
  machine = listener("never {condition}")
  expect Analysis.of(machine, budget: ways).findings() == [:undecided(0)]
  expect Analysis.of(machine, budget: ways + 1).findings() == [:holds(0)]
}

test "a condition that reaches the limit holds up no other, and doesn't stop the tests" {
  analysis = Analysis.of(
    listener(
      "never -s and (@e0 since @r) and (@e1 since @r)\nnever @r and (@e0 since @r)\nstate lost"
    ),
    budget: 3,
  )
  expect analysis.findings() == [:undecided(0), :unreachable(1), :holds(1)]
  expect analysis.test_sequences() == Analysis.of(listener("")).test_sequences()
}

test "an unfinished search says that nothing holds, is unreachable or is covered" {
  analysis = Analysis.of(with_spare_state(), budget: 2)
  expect analysis.findings() == [:undecided(0), :undecided(1), :undecided(2), :twin(0)]
  expect analysis.test_sequences() fails Refusal { .. }
}

test "an unfinished search says so, and + carries it on" {
  var editor = Editor.new(samples.thermostat_text(), budget: 2)
  screen = editor.press("")
  expect screen.contains("UNFINISHED")
    and screen.contains("Undecided")
    and not screen.contains("Holds")
  expect editor.press("+++") == example().press("")
}

test "a state that an unfinished search hasn't got to isn't called unreachable" {
  var editor = Editor.new(samples.thermostat_text(), budget: 2)
  expect editor.press("hjj").contains("State heating hasn't been reached so far")
  expect editor.press("kk").contains("State idle is reached with 1 setting of the outputs so far")
}

test "each undecided condition is listed, and the cursor follows one that + breaks" {
  var editor = Editor.new(samples.thermostat_text(), budget: 2)
  expect has_in_order(editor.press("\t"), [
    "Undecided: never heat without fan",
    "Undecided: never fault and heat",
    "Undecided: never heating and alarm",
  ])
  expect editor.press("+++").contains("fail in heating → fault")
}

test "each + doubles the number of combinations" {
  var editor = Editor.new(samples.ring_text(20), budget: 3)
  expect editor.press("+").contains("UNFINISHED: 0 failures in the first 6 combinations")
  expect editor.press("+").contains("UNFINISHED: 0 failures in the first 12 combinations")
  expect editor.press("+").contains("  0 failures in 20 combinations")
}

// Returns an editor whose search has stopped at 3 of 200 combinations.
fn with_long_search() -> Editor { Editor.new(samples.ring_text(200) + "never s199", budget: 3) }

test "+ searches further four times, and then says that the limit has been reached" {
  var editor = with_long_search()
  expect has_in_order(editor.press("+++"), ["first 24 combinations", "Press +", "+ search further"])
  expect editor.press("+").contains("UNFINISHED: 0 failures in the first 48 combinations")
  expect has_in_order(editor.press("+".repeat(20)), [
    "UNFINISHED: 0 failures in the first 48 combinations",
    "the search's limit has been reached",
    "Undecided: never s199",
  ])
}

test "at the limit, nothing on the screen advises pressing +" {
  var editor = with_long_search()
  expect not editor.press("++++" + each("", "+", "\t", "?")).contains("+")
}

test "only a key that starts a new search lifts the limit" {
  (keys, is_lifted) = each(("x", true), ("xu", true), ("\r\r", false), ("u", false), ("j\t", false))
  var editor = with_long_search()
  expect editor.press("++++" + keys + "?").contains("search further") == is_lifted
}

// Returns an editor with one combination and a budget of 3. Its first condition has 2 ways to
// stand, and its second has 2 to the power of `count`, the last of which breaks it.
fn with_many_sinces(count: Size) -> Editor {
  conditions = "never @e0 without (@e0 since @r)\nnever {samples.all_heard(count)}"
  Editor.new(samples.listener_text(count) + conditions, budget: 3)
}

test "an undecided condition makes the top line say UNFINISHED, until + decides it" {
  var editor = with_many_sinces(4)
  unfinished = ["UNFINISHED: 0 failures in 1 combination", "Undecided", "Holds", "+ search further"]
  expect has_in_order(editor.press(""), unfinished) and has_in_order(editor.press("++"), unfinished)
  expect editor.style_of("UNFINISHED").color == tui.Color.yellow

  screen = editor.press("+")
  expect has_in_order(screen, ["  1 failure in 1 combination", "Shortest sequence: 4 events"])
  expect not screen.contains("UNFINISHED") and not screen.contains("search further")
}

test "a condition gets the same four presses of +" {
  var editor = with_many_sinces(7)
  expect not editor.press("++++").contains("+")
  expect has_in_order(editor.press("+".repeat(20)), [
    "UNFINISHED: 0 failures in 1 combination",
    "the search's limit has been reached",
    "Undecided",
  ])
}

// A budget of 3 stands in for the real one, and four doublings take it to 48.
fn printed_with_small_budget(text: Str) -> Text {
  var output = FakeStdout.new()
  with Console = edit output {
    report.print(Analysis.up_to_the_limit(table_file.read(text), budget: 3))
  }

  output.out.utf8_lossy()
}

test "a check searches as far as + can" {
  expect printed_with_small_budget(samples.chain_text(47))
    .ends_with("47 next -> ? EMPTY\nFAILED: 1 failure in 47 combinations\n")
}

test "a search that stopped early doesn't pass, even with no conditions" {
  expect printed_with_small_budget(samples.chain_text(200))
    == "UNFINISHED: 0 failures in the first 48 combinations\n"
}

test "a search that stopped early gives its failures, and names what's undecided" {
  text = samples.chain_text(200) + "never s199\nnever s0"
  expect printed_with_small_budget(text).lines() == [
    "Broken: never s0",
    "  0 startup -> s0 []",
    "Undecided: never s199",
    "FAILED: 1 failure in the first 48 combinations",
  ]
}

test "a condition's own search is taken further too, and has to finish for a pass" {
  // Both hold, since s is never left.
  shorter = "never -s and {samples.all_heard(5)}"
  longer = "never -s and {samples.all_heard(6)}"
  expect printed_with_small_budget(samples.listener_text(6) + shorter) == passed.stdout
  expect printed_with_small_budget(samples.listener_text(6) + longer)
    == "Undecided: {longer}\nUNFINISHED: 0 failures in 1 combination\n"
}
