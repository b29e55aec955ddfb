// Typing conditions into the editor, and what edits do to them. notation.tests has their syntax,
// and failures.tests has their meaning.
import ./machine { Machine }
import ./notation
import ./samples
import ./session { Editor, example, has_in_order, roomy }
import ./table_file
import ./tests_csv
import ./wording

fn heat_pump() -> Editor { Editor.new(samples.heat_pump_text, roomy) }

fn Editor.add_condition(edit self, text: Str) -> ignorable Text { @press("c{text}\r") }

fn Editor.reopened(self) -> Editor { Editor.new(@table_text(), roomy) }

fn Editor.saved_tests(self) -> Text {
  tests_csv.write(@app.machine(), @app.analysis.test_sequences())
}

const restart: List<Text> = [
  "Shortest sequence: 4 events",
  "0 startup → waiting []",
  "1 rested → idle []",
  "2 call → running [fan comp]",
  "3 satisfied → overrun [fan]",
  "4 call → running [fan comp]",
]

test "a guide to +, -, @ and since is shown as a condition is typed, and beside its refusal" {
  var editor = example()
  screen = editor.press("cfan and heat since idle\r")
  expect has_in_order(screen, ["use parentheses", "+x  -x", "@e", "A since B", "enter accept"])
  expect has_in_order(example().press("c"), ["+x  -x", "@e", "A since B", "(@rested since -comp)"])
}

test "the guide doesn't push the condition or its refusal off a short screen" {
  var editor = Editor.new(samples.thermostat_text(), (each(40, 80), each(7..=24)))
  expect has_in_order(editor.press("c+heat and cold\r"), ["never +heat and cold", "write @cold"])
}

test "a condition that's unclear is refused with its reason, at the prompt and in the file" {
  (condition, reason) = each(
    ("fault", "'fault' is an event, so write @fault"),
    ("@idle", "there's no event called 'idle'"),
    ("+call", "'call' is an event, so write @call"),
    ("+(fan or comp)", "+ goes directly before one name"),
    ("fan and comp since idle", "'since' joins just two parts"),
    ("fan since comp since idle", "'since' joins just two parts"),
    ("not @rested since -comp", "write either (not A) since B, or not (A since B)"),
  )
  var editor = heat_pump()
  expect editor.add_condition(condition).contains(reason)
  expect editor.app.machine().conditions.is_empty()

  _ = table_file.read(samples.heat_pump_text + "never {condition}") catch e {
    expect e is table_file.BadLine(line) and line.number == 24 and line.message.starts_with(reason)
    return
  }

  panic("the file was accepted")
}

test "either reading of not with since opens again just so" {
  condition = each("(not @rested) since -comp", "not (@rested since -comp)")
  var editor = heat_pump()
  editor.add_condition(condition)
  var again = editor.reopened()
  expect again.panes().0 == ["✗ Broken: never {condition}"]
  expect again.app.machine() == editor.app.machine()
}

test "the compressor's rest is broken by passing through a combination twice" {
  var editor = heat_pump()
  tests = editor.saved_tests()
  expect editor.add_condition(samples.rest_condition).contains("  1 failure in 4 combinations")
  expect editor.panes() == ([Text("✗ Broken: never {samples.rest_condition}")], restart)
  expect editor.saved_tests() == tests
  expect editor.press("hjj").contains("State running is reached with 1 setting of the outputs")
  expect editor.press("jli").contains("✓ Holds: never {samples.rest_condition}")
}

test "an event that a condition names can't be removed, and renaming rewords the condition" {
  var editor = heat_pump()
  editor.add_condition(samples.rest_condition)
  editor.add_condition("overrun since idle")
  expect editor.press("kllx").contains("a condition names 'rested'")
  editor.press("r\x15fan\r" + "hhhjjjj" + "r\x15since\r")

  var again = editor.reopened()
  steps = restart.map(line => line.replace("rested", "fan").replace("overrun", "since"))
  expect again.panes()
    == (
      [
        Text("✗ Broken: never +comp without (@fan since -comp)"),
        "✗ Broken: never since since idle",
      ],
      steps,
    )
  again.press("\tj")
  expect again.panes().1 == [Text("Shortest sequence: 3 events")] + steps[1..5]
}

test "a sign on a state stops its merge, and a merge that's allowed keeps the failure" {
  spare = "state spare\ncall: ignore\nsatisfied: ignore\nrested: idle\nfault: ignore"
  var editor =
    Editor.new(samples.heat_pump_text.replace("waiting -fan", "spare -fan") + spare, roomy)
  editor.add_condition(samples.rest_condition)
  expect editor.add_condition("+spare").contains("= Identical: spare and waiting")
  expect editor.press("\tjm").contains("a condition names 'spare'")
  expect editor.press("kx").contains("removed never +spare")
  expect editor.press("m").contains("merged spare into waiting")
  expect editor.panes() == ([Text("✗ Broken: never {samples.rest_condition}")], restart)
}

// Returns each finding with its sequence, and then the tests, after some presses of +.
fn reported(
  machine: Machine,
  budget: Size,
  presses: Size,
) -> (List<(Text, List<Size>)>, List<List<Size>>?) {
  var editor = Editor.new(table_file.write(machine), budget: budget)
  editor.press("+".repeat(presses))
  checked = editor.app.analysis
  findings = checked.findings().map(
    finding => (
      wording.headline(checked, finding),
      if finding is :failure(at) { checked.failures[at].events } else { List<Size>() },
    )
  )
  (findings, if checked.search.has_every_combination() { checked.test_sequences() } else { none })
}

type SmallBudget = Int where 1 <= it <= 8
type Presses = Int where 0 <= it <= 5

test "removing a condition changes no other finding, and not the tests" (
  seed: u32,
  budget: SmallBudget,
  presses: Presses,
) {
  machine = samples.random_machine(seed)
  (findings, tests) = reported(machine, budget, presses)
  for condition in 0..machine.conditions.size {
    var fewer = copy machine, others = copy findings
    ending = ": never {notation.formula_text(machine, fewer.remove_condition(condition))}"
    own = others.find_where(((headline, _)) => headline.ends_with(ending))
    _ = others.remove(own else panic("every condition has a finding"))
    (remaining, tests_after) = reported(fewer, budget, presses)

    // If the table has this condition twice, the wrong copy may have been taken off the list.
    expect remaining.sorted() == others.sorted() and tests_after == tests
  }
}
