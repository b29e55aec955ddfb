// What states, events and outputs may be called.
import ./refusal { Refusal }

pub table Kind | with_article: Str {
  state        | "a state"
  event        | "an event"
  output       | "an output"
}

pub const name_characters = ascii_set_where(c => c is 'a'..='z' | 'A'..='Z' | '0'..='9' | '_')

// These mean something in a cell or a condition.
const reserved_words: List<Text> = ["ignore", "never", "and", "or", "not", "without"]

// Names are C identifiers, so that a test harness can use them as they are.
pub fn check_spelling(name: Str) {
  if name.is_empty() or name[0].is_digit() or not name.bytes.all(c => name_characters.has(c)) {
    fail Refusal { message: "a name has letters, digits and _, and doesn't begin with a digit" }
  }

  if reserved_words.any(word => word == name) {
    fail Refusal { message: "'{name}' is a reserved word" }
  }
}

// A condition names both states and outputs, so those can't share a name.
pub fn can_share_name(first: Kind, second: Kind) -> Bool { (first is :event) != (second is :event) }
