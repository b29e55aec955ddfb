// How cells and conditions are written, both on the screen and in a table's file.
import scan
import ./formula { Formula, Signal }
import ./machine { Cell, Machine, Switch, Transition }
import ./names { Kind }
import ./refusal { Refusal }

// Each switch is a sign and an output, as in "+heat -fan".
pub fn switches_text(machine: Machine, switches: [Switch]) -> Text {
  var words = List<Text>()
  for output, switch in switches {
    match switch {
      :keep => {}
      :on => words.push("+{machine.outputs[output]}")
      :off => words.push("-{machine.outputs[output]}")
    }
  }

  words.join(" ")
}

pub fn transition_text(machine: Machine, transition: Transition) -> Text {
  "{machine.states[transition.next].name} {switches_text(machine, transition.switches)}".trim_end()
}

pub fn cell_text(machine: Machine, cell: Cell) -> Text {
  match cell {
    :empty => "?"
    :ignore => "ignore"
    :go(transition) => transition_text(machine, transition)
  }
}

pub fn look_up(machine: Machine, kind: Kind, name: Str) -> Size {
  machine.find(kind, name) else fail Refusal { message: "there's no {kind.name} called '{name}'" }
}

pub fn read_transition(machine: Machine, text: Str) -> Transition {
  words = text.words().list()
  [state, ..] = words else fail Refusal { message: "expected a state" }
  next = look_up(machine, :state, state)
  var switches = List.filled(machine.outputs.size, Switch.keep)
  for word in words[1..] {
    switch: Switch = match word[0] {
      '+' => :on
      '-' => :off
      else => fail Refusal { message: "expected + or - before '{word}'" }
    }

    output = look_up(machine, :output, word[1..])
    if switches[output] is not :keep { fail Refusal { message: "'{word[1..]}' is switched twice" } }

    switches[output] = switch
  }

  Transition { next, switches }
}

pub fn read_cell(machine: Machine, text: Str) -> Cell {
  match text.trim() {
    "" | "?" => :empty
    "ignore" => :ignore
    else => :go(read_transition(machine, text))
  }
}

pub fn formula_text(machine: Machine, formula: Formula) -> Text {
  match formula {
    :signal(:event(event)) => "@{machine.events[event]}"
    :signal(named) => machine.signal_name(named)
    :rose(named) => "+{machine.signal_name(named)}"
    :fell(named) => "-{machine.signal_name(named)}"
    :negated(inner) => "not {operand_text(machine, inner)}"
    :any_of(parts) => parts.map(part => operand_text(machine, part)).join(" or ")
    :since(happened, reset) => {
      first = operand_text(machine, happened)
      "{if happened is :negated(_) { "({first})" } else { first }} since {operand_text(machine, reset)}"
    }
    :all_of(parts) => {
      var text = operand_text(machine, parts[0])
      for part in parts[1..] {
        text.add(
          if part is :negated(inner) {
            " without {operand_text(machine, inner)}"
          } else {
            " and {operand_text(machine, part)}"
          }
        )
      }

      text
    }
  }
}

fn operand_text(machine: Machine, formula: Formula) -> Text {
  text = formula_text(machine, formula)
  if formula is :all_of(_) | :any_of(_) | :since(_, _) { "({text})" } else { text }
}

pub fn read_formula(machine: Machine, text: Str) -> Formula {
  claim if succeeds {
    result.fits(machine.states.size, machine.events.size, machine.outputs.size)
  }

  var input = scan.new(text)
  formula = read_group(machine, edit input) catch TooDeep(_) {
    fail Refusal { message: "the condition is nested too deeply" }
  }

  if input.skip_to_token() is not none {
    fail Refusal { message: "expected and, or, without or since" }
  }

  formula
}

// "heat or cool without fan" reads one way in English and another in C, so there's no precedence:
// mixing `or` with the others takes parentheses, and so does mixing `since` with anything. It's
// only looked for after an operand, where no name can stand, so it needn't be a reserved word.
fn read_group(machine: Machine, edit input: scan.Scanner) -> Formula {
  claim if succeeds {
    result.fits(machine.states.size, machine.events.size, machine.outputs.size)
  }

  is_bracketed = input.skip_to_token() == '('
  first = read_operand(machine, edit input)
  if input.eat_keyword("since", names.name_characters) {
    if first is :negated(_) and not is_bracketed {
      fail Refusal { message: "write either (not A) since B, or not (A since B)" }
    }

    reset = read_operand(machine, edit input)
    for word in ["and", "or", "without", "since"] {
      if input.eat_keyword(word, names.name_characters) { fail mixed_since() }
    }

    return :since(first, reset)
  }

  var parts: List<Formula> = [first], has_and = false, has_or = false
  loop {
    if input.eat_keyword("or", names.name_characters) {
      has_or = true
      parts.push(read_operand(machine, edit input))
    } else if input.eat_keyword("and", names.name_characters) {
      has_and = true
      parts.push(read_operand(machine, edit input))
    } else if input.eat_keyword("without", names.name_characters) {
      has_and = true
      parts.push(:negated(read_operand(machine, edit input)))
    } else if input.eat_keyword("since", names.name_characters) {
      fail mixed_since()
    } else {
      break
    }
  }

  if has_and and has_or {
    fail Refusal { message: "use parentheses to mix 'or' with 'and' or 'without'" }
  }

  if has_and { :all_of(parts) } else if has_or { :any_of(parts) } else { parts[0] }
}

fn mixed_since() -> Refusal {
  Refusal { message: "'since' joins just two parts, so use parentheses to mix it with more" }
}

fn read_operand(machine: Machine, edit input: scan.Scanner) -> Formula {
  max_depth 1000  // Without this, a long run of parentheses would overflow the stack.
  claim if succeeds {
    result.fits(machine.states.size, machine.events.size, machine.outputs.size)
  }

  if input.eat_keyword("not", names.name_characters) {
    return :negated(read_operand(machine, edit input))
  }

  if input.eat_token("(") {
    group = read_group(machine, edit input)
    if not input.eat_token(")") { fail Refusal { message: "expected )" } }
    return group
  }

  if input.eat_token("+") {
    return :rose(state_or_output(machine, name_after("+", edit input)))
  }

  if input.eat_token("-") {
    return :fell(state_or_output(machine, name_after("-", edit input)))
  }

  if input.eat_token("@") {
    return :signal(:event(look_up(machine, :event, name_after("@", edit input))))
  }

  name = input.eat_word(names.name_characters)
  if name.is_empty() { fail Refusal { message: "expected a state or an output" } }
  :signal(state_or_output(machine, name))
}

fn name_after(sign: Str, edit input: scan.Scanner) -> Text {
  name = input.eat_while(names.name_characters)
  if name.is_empty() {
    fail Refusal { message: "{sign} goes directly before one name" }
  }

  name
}

fn state_or_output(machine: Machine, name: Str) -> Signal {
  if machine.find(:state, name) is some(state) { return :state(state) }
  if machine.find(:output, name) is some(output) { return :output(output) }
  if machine.find(:event, name) is not none {
    fail Refusal { message: "'{name}' is an event, so write @{name}" }
  }

  fail Refusal { message: "there's no state or output called '{name}'" }
}
