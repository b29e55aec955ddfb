import random
import ./samples

test "the example is written as it was read" {
  expect write(samples.thermostat()) == samples.thermostat_text()
}

test "any table reads back as it was written" (seed: u32) {
  machine = samples.random_machine(seed)
  expect read(write(machine)) == machine
}

test "a long condition reads back with all of its parts" (seed: u32) {
  var machine = samples.random_machine(seed), rng = random.new(u64(seed))
  for width in 3..=5 {
    machine.add_condition(samples.random_formula(edit rng, machine, 3, width))
  }

  expect read(write(machine)) == machine
}

test "a cell that's left out is empty, and not ignored" {
  machine = read("events a b c\nstate idle\n a: ignore\n b: ?\n")
  expect machine.states[0].cells == [:ignore, :empty, :empty]
}

test "the first state is the startup unless a line says otherwise" {
  expect read("state a\nstate b").startup.next == 0
  expect read("startup b\nstate a\nstate b").startup.next == 1
}

test "names can be declared late, or be the file's own keywords" {
  machine = read("\u{feff}state\tstate\r\n  state : state +events\r\nevents state\noutputs events")
  expect write(machine)
    == "events state\noutputs events\nstartup state\n\nstate state\n  state: state +events\n"
}

test "a mistake is reported with its line" {
  (text, number, message) = each(
    ("state a\n\nstate a", 3, "there's already a state called 'a'"),
    ("state a\noutputs a", 2, "there's already a state called 'a'"),
    ("state or", 1, "'or' is a reserved word"),
    ("events e\ne: a\nstate a", 2, "a cell has to come after a state line"),
    ("state a\ne: a", 2, "there's no event called 'e'"),
    ("events e\nstate a\ne: ?\ne: a", 4, "this state already has a cell for 'e'"),
    ("state a\nstartup a\nstartup a", 3, "there's already a startup line"),
    ("state a\nstartup", 2, "expected a state"),
    ("state a\nnever b", 2, "there's no state or output called 'b'"),
  )
  expect read(text) fails BadLine { number, message }
}

expect read("shopping list") fails BadLine { number: 1, .. }
expect read("events a") fails NoStates {}

test "a damaged file is refused, or is a table that can be saved" (position: u16, byte: u8?) {
  var bytes = samples.thermostat_text().into_bytes()
  index = Int(position) % bytes.size
  if byte is some(damage) { bytes[index] = damage } else { bytes.truncate(index) }
  machine = read(bytes.utf8_lossy()) catch _ { return }
  expect read(write(machine)) == machine
}
