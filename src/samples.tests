// Tables for the tests.
import random
import ./analysis { Analysis }
import ./formula { Formula, Signal }
import ./machine { Cell, Machine, Switch, Transition }
import ./names { Kind }
import ./table_file
import ./tests_csv

const thermostat_bytes: [u8] = embed "../examples/thermostat.table"

pub fn thermostat_text() -> Text { thermostat_bytes.utf8_lossy() }

pub fn thermostat() -> Machine { table_file.read(thermostat_text()) }

// Its names are as long as is usual in firmware.
pub const furnace_text = """
  events EV_TEMP_BELOW_SETPOINT EV_FLAME_SENSOR_FAILED
  outputs OUT_BLOWER_FAN OUT_GAS_VALVE
  startup ST_IDLE
  never OUT_GAS_VALVE without OUT_BLOWER_FAN
  state ST_IDLE
    EV_TEMP_BELOW_SETPOINT: ST_HEATING +OUT_BLOWER_FAN +OUT_GAS_VALVE
    EV_FLAME_SENSOR_FAILED: ignore
  state ST_HEATING
    EV_TEMP_BELOW_SETPOINT: ignore
    EV_FLAME_SENSOR_FAILED: ST_IDLE -OUT_BLOWER_FAN

  """

// It fails its condition if " +fan" is taken out.
pub const heater_text = """
  events go
  outputs heat fan
  startup a
  never heat without fan
  state a
    go: a +heat +fan

  """

pub fn heater_without_fan() -> Text { heater_text.replace(" +fan", "") }

// Returns the heater with another cell, in the program's own layout.
pub fn heater_with(cell: Str) -> Text {
  "events go\noutputs heat fan\nstartup a\n\nnever heat without fan\n\nstate a\n  go: {cell}\n"
}

// Returns the heater's tests, given the last four columns of the row for go.
pub fn heater_tests(after_go: Str) -> Text {
  "test,step,event,cell,state,heat,fan\n1,0,,startup,a,0,0\n1,1,go,{after_go}\n"
}

// It restarts the compressor without its rest.
pub const heat_pump_text = """
  events call satisfied rested fault
  outputs fan comp
  startup waiting
  state waiting
    call: ignore
    satisfied: ignore
    rested: idle
    fault: ignore
  state idle
    call: running +fan +comp
    satisfied: ignore
    rested: ignore
    fault: waiting
  state running
    call: running +comp
    satisfied: overrun -comp
    rested: ignore
    fault: ignore
  state overrun
    call: running +comp
    satisfied: ignore
    rested: idle -fan
    fault: waiting -fan

  """

pub const rest_condition = "+comp without (@rested since -comp)"

// Each state leads to the one after it, and the last one's cell is empty.
pub fn chain_text(count: Size) -> Text {
  states = List.filled_by(count - 1, state => "state s{state}\nnext: s{state + 1}\n")
  "events next\n{states.join("")}state s{count - 1}\n"
}

// A chain whose last state leads back to its first.
pub fn ring_text(count: Size) -> Text { chain_text(count) + "next: s0\n" }

// It has one combination, and ignores its events, which are e0, e1 and so on, and then r.
pub fn listener_text(count: Size) -> Text {
  events = List.filled_by(count, event => "e{event}") + ["r"]
  "events {events.join(" ")}\nstate s\n" + events.map(event => "{event}: ignore\n").join("")
}

// A condition for the listener, which has 2 to the power of `count` ways to stand. The last of them
// makes it true.
pub fn all_heard(count: Size) -> Text {
  List.filled_by(count, event => "(@e{event} since @r)").join(" and ")
}

// Returns a table that's small enough to try every short sequence on. Its cells often do little, so
// that some states behave alike and some can't be reached.
pub fn random_machine(seed: u32) -> Machine {
  var rng = random.new(u64(seed)), machine = Machine.new("s0")
  for i in 0..rng.below(5) { machine.add(:state, "s{i + 1}") }
  for i in 0..rng.below(4) { machine.add(:event, "e{i}") }
  for i in 0..rng.below(4) { machine.add(:output, "o{i}") }
  machine.set_startup(random_transition(edit rng, machine))
  for state in 0..machine.states.size {
    for event in 0..machine.events.size {
      cell: Cell = match rng.below(8) {
        0 => :empty
        1 => :ignore
        else => :go(random_transition(edit rng, machine))
      }

      machine.set_cell(state, event, cell)
    }
  }

  for _ in 0..rng.below(4) { machine.add_condition(random_formula(edit rng, machine, 3)) }

  machine
}

// Returns the same table with names of up to about 50 characters.
pub fn with_long_names(take machine: Machine, seed: u32) -> Machine {
  var rng = random.new(u64(seed))
  counts = [machine.states.size, machine.events.size, machine.outputs.size]
  for kind in Kind.all {
    for at in 0..counts[Int(kind)] {
      machine.rename(kind, at, "{machine.name(kind, at)}_{"X".repeat(rng.below(48))}")
    }
  }

  machine
}

fn random_transition(edit rng: random.Rng, machine: Machine) -> Transition {
  switches = List.filled_by(machine.outputs.size, _ => match rng.below(5) {
    0 => Switch.on
    1 => Switch.off
    else => Switch.keep
  })

  Transition { next: rng.below(machine.states.size), switches }
}

// Each `and` and `or` joins `width` parts.
pub fn random_formula(
  edit rng: random.Rng,
  machine: Machine,
  depth: Int,
  width: Size = 2,
) -> Formula {
  if depth > 0 {
    match rng.below(6) {
      0 => return :negated(random_formula(edit rng, machine, depth - 1, width))
      1 => return :any_of(
        List.filled_by(width, _ => random_formula(edit rng, machine, depth - 1, width))
      )
      2 | 3 => return :all_of(
        List.filled_by(width, _ => random_formula(edit rng, machine, depth - 1, width))
      )
      4 => return :since(
        random_formula(edit rng, machine, depth - 1, width),
        random_formula(edit rng, machine, depth - 1, width),
      )
      else => {}
    }
  }

  if not machine.events.is_empty() and rng.below(6) == 0 {
    return :signal(:event(rng.below(machine.events.size)))
  }

  named: Signal = if machine.outputs.is_empty() or rng.below(3) == 0 {
    :state(rng.below(machine.states.size))
  } else {
    :output(rng.below(machine.outputs.size))
  }

  match rng.below(6) {
    0 => :rose(named)
    1 => :fell(named)
    else => :signal(named)
  }
}

// Returns the CSV that the program saves for the table.
pub fn saved_tests(machine: Machine) -> Text {
  tests_csv.write(machine, Analysis.of(machine).test_sequences())
}
