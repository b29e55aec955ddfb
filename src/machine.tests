// It starts idle with the fan on. Heating ignores the cold, and every other cell but one is empty.
fn heater() -> Machine {
  var machine = Machine.new("idle")
  machine.add(:event, "cold")
  machine.add(:output, "heat")
  machine.add(:state, "heating")
  machine.set_cell(0, 0, :go(Transition { next: 1, switches: [:on] }))
  machine.set_cell(1, 0, :ignore)
  machine.add(:event, "timer")
  machine.add(:output, "fan")
  machine.set_startup(Transition { next: 0, switches: [:keep, :on] })
  machine
}

test "only the outputs that startup switches on are on at first" {
  expect heater().start() == Combination { state: 0, outputs: [false, true] }
}

test "a cell changes the state, and leaves alone the outputs that it doesn't switch" {
  expect heater().step(heater().start(), 0) == Combination { state: 1, outputs: [true, true] }
}

test "an ignored event changes nothing, and an empty cell leads nowhere" {
  heating = Combination { state: 1, outputs: [true, false] }
  expect heater().step(heating, 0) == heating
  expect heater().step(heating, 1) is none
}

test "a name that's taken, reserved or not an identifier is refused" {
  var machine = heater()
  expect machine.add(
    each(Kind.all),
    each("", "2nd", "a b", "+a", "é", "ignore", "or"),
  ) fails Refusal { .. }
  expect machine.add(each(:state, :output), each("idle", "fan")) fails Refusal { .. }
  expect machine.add(:event, "cold") fails Refusal {
    message: "there's already an event called 'cold'",
  }

  expect machine == heater()
}

test "an event can share its name with a state" {
  var machine = heater()
  machine.add(:event, "idle")
  expect machine.find(:event, "idle") == 2 and machine.find(:state, "idle") == 0
}
