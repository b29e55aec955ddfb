fn thermostat() -> Machine {
  var machine = Machine.new("idle")
  machine.add(:state, "heating")
  for name in ["heat", "cool", "fan"] { machine.add(:output, name) }
  for name in ["cold", "fan"] { machine.add(:event, name) }
  machine
}

fn rewritten_cell(text: Str) -> Text { cell_text(thermostat(), read_cell(thermostat(), text)) }

fn rewritten(text: Str) -> Text { formula_text(thermostat(), read_formula(thermostat(), text)) }

test "a cell is empty, ignored or a transition" {
  expect read_cell(thermostat(), each("", " ?")) == :empty
  expect read_cell(thermostat(), " ignore") == :ignore
  expect read_cell(thermostat(), "heating -fan +heat")
    == :go(Transition { next: 1, switches: [:on, :keep, :off] })
  text = each("?", "ignore", "idle", "heating +heat -fan")
  expect rewritten_cell(text) == text
}

test "a cell that can't be right is refused" {
  (text, message) = each(
    ("warm", "there's no state called 'warm'"),
    ("idle +pump", "there's no output called 'pump'"),
    ("idle fan", "expected + or - before 'fan'"),
    ("idle é", "expected + or - before 'é'"),
    ("idle +fan -fan", "'fan' is switched twice"),
    ("ignore +fan", "there's no state called 'ignore'"),
  )
  expect rewritten_cell(text) fails Refusal { message }
}

test "a condition means what it says" {
  (state, heat, cool, fan) = (each(0, 1), each(false, true), each(false, true), each(false, true))
  (text, expected) = each(
    ("heat without fan", heat and not fan),
    ("heating and not heat", state == 1 and not heat),
    ("not heat and fan", (not heat) and fan),
    ("(heat or cool) without fan", (heat or cool) and not fan),
    ("idle without (heat or cool) and fan", state == 0 and not heat and not cool and fan),
    ("not (heat and cool) or idle", not (heat and cool) or state == 0),
  )
  formula = read_formula(thermostat(), text)
  expect formula.evaluate_plain(state, [heat, cool, fan]) == expected
  expect read_formula(thermostat(), formula_text(thermostat(), formula)) == formula
}

expect rewritten(" ((heat)or cool)and not fan ") == "(heat or cool) without fan"

expect rewritten("not+heat and(-idle or-fan)") == "not +heat and (-idle or -fan)"

test "a name is an event's after @, and nowhere else" {
  expect read_formula(thermostat(), "@fan and fan")
    == :all_of([:signal(:event(1)), :signal(:output(2))])
  expect rewritten("@fan without@cold") == "@fan without @cold"
  expect rewritten(each("cold", "+cold", "-cold")) fails Refusal {
    message: "'cold' is an event, so write @cold",
  }

  expect rewritten("@idle") fails Refusal { message: "there's no event called 'idle'" }
}

test "since joins just two parts" {
  word = each("and", "or", "without", "since")
  expect rewritten(each("fan {word} heat since idle", "fan since heat {word} idle")) fails Refusal {
    message: "'since' joins just two parts, so use parentheses to mix it with more",
  }

  text = each("fan {word} (heat since idle)", "(fan since heat) {word} idle")
  expect rewritten(text) == text
}

test "not before a since takes parentheses, which are kept" {
  expect rewritten(
    each("not @cold since -heat", "not (fan) since heat", "not not fan since heat")
  ) fails Refusal { message: "write either (not A) since B, or not (A since B)" }
  text = each("(not @cold) since -heat", "not (@cold since -heat)", "fan since not heat")
  expect rewritten(text) == text
}

test "since can be a name" {
  var machine = thermostat()
  machine.rename(:state, 1, "since")
  machine.rename(:event, 0, "since")
  text = each("since", "not since and fan", "since since since", "@since since -since")
  expect formula_text(machine, read_formula(machine, text)) == text
}

test "a sign goes directly before one name" {
  sign = each("+", "-", "@")
  expect rewritten(
    sign + each("", " fan", "(fan)", "(heat or fan)", "+fan", "-fan")
  ) fails Refusal { message: "{sign} goes directly before one name" }
}

test "a condition that's unclear or incomplete is refused" {
  (text, message) = each(
    ("heat or cool without fan", "use parentheses to mix 'or' with 'and' or 'without'"),
    ("", "expected a state or an output"),
    ("heat and", "expected a state or an output"),
    ("(heat", "expected )"),
    ("heat fan", "expected and, or, without or since"),
    ("notfan", "there's no state or output called 'notfan'"),
  )
  expect rewritten(text) fails Refusal { message }
}

expect rewritten("(".repeat(100_000)) fails Refusal {
  message: "the condition is nested too deeply",
}

expect rewritten("(".repeat(900) + "heat" + ")".repeat(900)) == "heat"
