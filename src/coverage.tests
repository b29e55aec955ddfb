import ./machine { Transition }
import ./model
import ./samples { saved_tests }
import ./table_file

test "the saved file tries just the reachable cells, and expects what the model does" (seed: u32) {
  machine = samples.random_machine(seed)
  var reachable = Set<(Size, Size)>(), tried = Set<(Size, Size)>(), events = List<Size>()
  for layer in model.layers(machine) {
    for position in layer {
      for event in 0..machine.events.size { reachable.add((position.state, event)) }
    }
  }

  for line in saved_tests(machine).lines()[1..] {
    fields = line.split(',').list()
    if fields[3] == "startup" {
      events.clear()
    } else {
      before = model.run(machine, events) else panic("a test goes on past an empty cell")
      event = machine.events.find(fields[2]) else panic("there's no such event")
      tried.add((before.state, event))
      events.push(event)
      cell = machine.states[before.state].cells[event]
      expect (fields[3] == "unhandled") == (cell is :empty)
      expect (fields[3] == "ignored") == (cell is :ignore)
    }

    expect fields[1] == "{events.size}" and fields.size == 5 + machine.outputs.size
    if model.run(machine, events) is some(after) {
      expect fields[4] == machine.states[after.state].name
      expect fields[5..].map(field => field == "1") == after.outputs(machine)
    } else {
      expect fields[4..].all(field => field.is_empty())
    }
  }

  expect tried == reachable
}

// These try every cell of the example, but reset in fault only with the heat already off.
const thermostat_cell_tests = """
  test,step,event,cell,state,heat,fan,alarm
  1,0,,startup,idle,0,0,0
  1,1,cold,transition,purge,0,1,0
  1,2,cold,ignored,purge,0,1,0
  1,3,reset,ignored,purge,0,1,0
  1,4,warm,transition,cooldown,0,1,0
  1,5,warm,ignored,cooldown,0,1,0
  1,6,reset,ignored,cooldown,0,1,0
  1,7,cold,transition,purge,0,1,0
  1,8,timer,transition,heating,1,1,0
  1,9,cold,ignored,heating,1,1,0
  1,10,timer,ignored,heating,1,1,0
  1,11,reset,ignored,heating,1,1,0
  1,12,warm,transition,cooldown,0,1,0
  1,13,timer,transition,idle,0,0,0
  1,14,warm,ignored,idle,0,0,0
  1,15,timer,ignored,idle,0,0,0
  1,16,reset,ignored,idle,0,0,0
  1,17,fail,transition,fault,0,0,1
  1,18,cold,ignored,fault,0,0,1
  1,19,warm,ignored,fault,0,0,1
  1,20,timer,ignored,fault,0,0,1
  1,21,fail,ignored,fault,0,0,1
  1,22,reset,transition,standby,0,0,0
  1,23,warm,ignored,standby,0,0,0
  1,24,timer,ignored,standby,0,0,0
  1,25,reset,ignored,standby,0,0,0
  1,26,cold,transition,purge,0,1,0
  1,27,fail,transition,fault,0,0,1
  2,0,,startup,idle,0,0,0
  2,1,cold,transition,purge,0,1,0
  2,2,timer,transition,heating,1,1,0
  2,3,fail,transition,fault,1,0,1
  3,0,,startup,idle,0,0,0
  3,1,cold,transition,purge,0,1,0
  3,2,warm,transition,cooldown,0,1,0
  3,3,fail,unhandled,,,,
  4,0,,startup,idle,0,0,0
  4,1,fail,transition,fault,0,0,1
  4,2,reset,transition,standby,0,0,0
  4,3,fail,transition,fault,0,0,1

  """

test "the example's reset in fault is also tried with the heat on" {
  more = saved_tests(samples.thermostat()).strip_prefix(thermostat_cell_tests)
  expect more == """
    5,0,,startup,idle,0,0,0
    5,1,cold,transition,purge,0,1,0
    5,2,timer,transition,heating,1,1,0
    5,3,fail,transition,fault,1,0,1
    5,4,reset,transition,standby,0,0,0

    """
}

// Its cells for stop, warm and chill in idle, and for warm in busy, are given.
fn heat_or_cool(idle: [Str; 3], busy_warm: Str = "ignore") -> Machine {
  table_file.read("""
    events stop warm chill
    outputs heat cool
    startup idle
    state idle
      stop: {idle[0]}
      warm: {idle[1]}
      chill: {idle[2]}
    state busy
      stop: idle -heat -cool
      warm: {busy_warm}
      chill: ignore
    """)
}

test "a cell is tried once for each switch, if no sequence can show them together" {
  expect saved_tests(heat_or_cool(["busy", "busy +heat", "busy +cool"])) == """
    test,step,event,cell,state,heat,cool
    1,0,,startup,idle,0,0
    1,1,stop,transition,busy,0,0
    1,2,warm,ignored,busy,0,0
    1,3,chill,ignored,busy,0,0
    1,4,stop,transition,idle,0,0
    1,5,warm,transition,busy,1,0
    2,0,,startup,idle,0,0
    2,1,chill,transition,busy,0,1
    3,0,,startup,idle,0,0
    3,1,warm,transition,busy,1,0
    3,2,stop,transition,idle,0,0
    4,0,,startup,idle,0,0
    4,1,chill,transition,busy,0,1
    4,2,stop,transition,idle,0,0

    """
}

test "no test is added for a switch that's been tried, or that no sequence can show" {
  (cell, kind) = each(("ignore", "ignored"), ("busy +heat", "transition"))
  expect saved_tests(heat_or_cool(["ignore", "ignore", "busy +heat +cool"], cell)) == """
    test,step,event,cell,state,heat,cool
    1,0,,startup,idle,0,0
    1,1,stop,ignored,idle,0,0
    1,2,warm,ignored,idle,0,0
    1,3,chill,transition,busy,1,1
    1,4,warm,{kind},busy,1,1
    1,5,chill,ignored,busy,1,1
    1,6,stop,transition,idle,0,0

    """
}

// Returns each table that's this one with a single switch taken out, even from startup.
fn with_a_switch_missing(machine: Machine) -> List<Machine> {
  var all = List<Machine>()
  for output in 0..machine.outputs.size {
    var faulty = copy machine
    faulty.set_startup(without_switch(machine.startup, output))
    all.push(faulty)
    for state, row in machine.states {
      for event, cell in row.cells {
        :go(transition) = cell else continue
        faulty = copy machine
        faulty.set_cell(state, event, :go(without_switch(transition, output)))
        all.push(faulty)
      }
    }
  }

  all.filter(faulty => faulty != machine)
}

fn without_switch(take transition: Transition, output: Size) -> Transition {
  transition.switches[output] = :keep
  transition
}

// Runs the saved file on the firmware, as a test rig would.
fn passes(faulty: Machine, csv: Str) -> Bool {
  var events = List<Size>()
  for line in csv.lines()[1..] {
    fields = line.split(',').list()
    if faulty.events.find(fields[2]) is some(event) { events.push(event) } else { events.clear() }
    after = model.run(faulty, events) else continue
    if fields[5..].map(field => field == "1") != after.outputs(faulty) { return false }
  }

  true
}

test "firmware that lacks a switch only passes if no sequence could show that" (seed: u32) {
  machine = samples.random_machine(seed)
  csv = saved_tests(machine)

  // If two tables ever part ways, they do so at startup or one event on from a reachable position.
  var sequences: List<List<Size>> = [[]]
  for (_, events) in model.best_sequences(machine) {
    for event in 0..machine.events.size { sequences.push(events + [event]) }
  }

  for faulty in with_a_switch_missing(machine) {
    expect passes(faulty, csv)
      == sequences.all(events => model.run(faulty, events) == model.run(machine, events))
  }
}

test "a table with no events gets a test of startup, if that switches anything on" {
  (switch, rows) = each(("+fan", "1,0,,startup,a,1\n"), ("-fan", ""), ("", ""))
  expect saved_tests(table_file.read("outputs fan\nstartup a {switch}\nstate a"))
    == "test,step,event,cell,state,fan\n{rows}"
}
