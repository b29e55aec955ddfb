// Tells a file of saved tests, which can be made again, from one that a person has written in.
import ./coverage { csv_header, output_prefix }
import ./names { name_characters }

// Whether every line could have been written for some table. Blank lines don't count, so an empty
// file passes.
pub fn is_only_tests(contents: [u8]) -> Bool {
  text = contents.utf8() else return false
  lines = text.lines().filter(line => not line.is_blank())
  header = lines.first() else return true
  outputs = output_columns(header) else return false
  outputs.all(column => is_word(column.trim_prefix(output_prefix)))
    and lines[1..].all(line => is_row(line, outputs.size))
}

fn output_columns(header: Str) -> List<Str>? {
  rest = try header.strip_prefix(csv_header)
  if rest.is_empty() { [] } else { (try rest.strip_prefix(",")).split(',').list() }
}

fn is_row(line: Str, output_count: Size) -> Bool {
  fields = line.split(',').list()
  [test_number, step, event, kind, state, ..] = fields else return false
  levels = fields[5..]
  test_number.to_u64() is not none
    and step.to_u64() is not none
    and is_word(event)
    and kind is "startup" | "transition" | "ignored" | "unhandled"
    and is_word(state)
    and levels.size == output_count
    and levels.all(level => level is "0" | "1" | "")
}

// A name, or nothing.
fn is_word(field: Str) -> Bool { field.bytes.all(c => name_characters.has(c)) }
