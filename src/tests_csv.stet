// The CSV that tests are saved in: writing it, and knowing it again. csv_format.stet says what it
// has to hold.
import ./behavior { after_events, can_be_run }
import ./csv_format
import ./machine { Combination, Machine }
import ./names { name_characters }

// A column for each output comes after these.
const fixed_columns: List<Text> = ["test", "step", "event", "cell", "state"]
const fixed_header: Text = fixed_columns.join(",")

// This goes before the name of an output that would repeat one of those. No name has a dot.
const output_prefix = "output."

// Returns a row for startup and for each step of each test, with the state and the outputs to
// expect after it. There's nothing to expect of an empty cell.
pub fn write(machine: Machine, tests: [List<Size>]) -> Text {
  proved require every events in tests { can_be_run(machine, events) }
  claim result.bytes == csv_format.file(machine, tests)

  var text = header_line(machine)
  for index, events in tests {
    invariant text.bytes == csv_format.file(machine, tests[..index])

    var current = machine.start()
    text.add("{index + 1},0,,startup,{expectation(machine, current)}\n")
    for step, event in events {
      invariant text.bytes
        == csv_format.file(machine, tests[..index])
          + csv_format.rows(machine, index + 1, events[..step])
      invariant step == events.size or after_events(machine, events[..step]) == current

      // If another event follows, this one doesn't meet an empty cell.
      prove step + 1 == events.size or after_events(machine, events[..step + 1]) is not none
      prove after_events(machine, events[..step + 1])
        == behavior.after_event(machine, current, event)
      kind = match machine.cell(current.state, event) {
        :empty => "unhandled"
        :ignore => "ignored"
        :go(_) => "transition"
      }

      text.add("{index + 1},{step + 1},{machine.events[event]},{kind},")
      if machine.step(current, event) is some(next) {
        text.add(expectation(machine, next))
        current = next
      } else {
        text.add(",".repeat(machine.outputs.size))
      }

      text.add("\n")
    }
  }

  text
}

fn header_line(machine: Machine) -> Text {
  claim result.bytes == csv_format.header(machine)

  var text = copy fixed_header
  for output in machine.outputs { text.add(",{column_name(output)}") }
  text + "\n"
}

fn column_name(output: Str) -> Text {
  claim result.bytes == csv_format.column(output)

  is_taken = fixed_columns.any(column => column == output)
  if is_taken { "{output_prefix}{output}" } else { output }
}

fn expectation(machine: Machine, combination: Combination) -> Text {
  claim result.bytes == csv_format.expected(machine, combination)

  var text = copy machine.states[combination.state].name
  for is_on in combination.outputs {
    text.add(if is_on { ",1" } else { ",0" })
  }

  text
}

// Tells a file of saved tests, which can be made again, from one that a person has written in.
// Every line has to be one that `write` could give for some table. Blank lines don't count, so an
// empty file passes.
pub fn is_only_tests(contents: [u8]) -> Bool {
  text = contents.utf8() else return false
  lines = text.lines().filter(line => not line.is_blank())
  header = lines.first() else return true
  outputs = output_columns(header) else return false
  outputs.all(column => is_word(column.trim_prefix(output_prefix)))
    and lines[1..].all(line => is_row(line, outputs.size))
}

fn output_columns(header: Str) -> List<Str>? {
  rest = try header.strip_prefix(fixed_header)
  if rest.is_empty() { [] } else { (try rest.strip_prefix(",")).split(',').list() }
}

fn is_row(line: Str, output_count: Size) -> Bool {
  fields = line.split(',').list()
  [test_number, step, event, kind, state, ..] = fields else return false
  levels = fields[fixed_columns.size..]
  test_number.to_u64() is not none
    and step.to_u64() is not none
    and is_word(event)
    and kind is "startup" | "transition" | "ignored" | "unhandled"
    and is_word(state)
    and levels.size == output_count
    and levels.all(level => level is "0" | "1" | "")
}

// A name, or nothing.
fn is_word(field: Str) -> Bool { field.bytes.all(c => name_characters.has(c)) }
