import ./model
import ./samples
import ./saved_tests { is_only_tests }
import ./search { explore }
import ./table_file

fn saved_tests(machine: Machine) -> Text { to_csv(machine, plan(machine, explore(machine, 1000))) }

test "transitions, ignored events and empty cells each have their own kind of row" {
  machine = table_file.read(
    "events x y\noutputs heat fan\nstartup a +fan\nstate a\nx: b +heat\ny: ignore\nstate b\ny: a -fan\nstate lost\nx: a"
  )
  expect saved_tests(machine) == """
    test,step,event,cell,state,heat,fan
    1,0,,startup,a,0,1
    1,1,x,transition,b,1,1
    1,2,y,transition,a,1,0
    1,3,y,ignored,a,1,0
    2,0,,startup,a,0,1
    2,1,x,transition,b,1,1
    2,2,x,unhandled,,,

    """
}

test "the saved file tries just the reachable cells, and expects what the model does" (seed: u32) {
  machine = samples.random_machine(seed)
  var reachable = Set<(Size, Size)>(), tried = Set<(Size, Size)>(), events = List<Size>()
  for layer in model.layers(machine) {
    for position in layer {
      for event in 0..machine.events.size { reachable.add((position.state, event)) }
    }
  }

  for line in saved_tests(machine).lines()[1..] {
    fields = line.split(',').list()
    if fields[3] == "startup" {
      events.clear()
    } else {
      before = model.run(machine, events) else panic("a test goes on past an empty cell")
      event = machine.events.find(fields[2]) else panic("there's no such event")
      tried.add((before.state, event))
      events.push(event)
      cell = machine.states[before.state].cells[event]
      expect (fields[3] == "unhandled") == (cell is :empty)
      expect (fields[3] == "ignored") == (cell is :ignore)
    }

    expect fields[1] == "{events.size}" and fields.size == 5 + machine.outputs.size
    if model.run(machine, events) is some(after) {
      expect fields[4] == machine.states[after.state].name
      expect fields[5..].map(field => field == "1") == after.outputs(machine)
    } else {
      expect fields[4..].all(field => field.is_empty())
    }
  }

  expect tried == reachable
}

test "an output that's called state doesn't take the state's column" {
  expect saved_tests(table_file.read("events x\noutputs state heat\nstate a\nx: a +state")) == """
    test,step,event,cell,state,output.state,heat
    1,0,,startup,a,0,0
    1,1,x,transition,a,1,0

    """
}

fn columns(machine: Machine) -> List<Text> {
  saved_tests(machine).lines()[0].split(',').map(column => Text(column))
}

test "whatever the outputs are called, no two columns have one name" (
  seed: u32,
  choices: List<u8>,
) {
  var machine = samples.random_machine(seed)

  // An output can only clash by taking a column's name, so those are the names to try.
  for choice in choices.first_items(10) {
    taken = columns(machine)
    machine.add(:output, taken[choice % taken.size]) catch _ { continue }
    expect Set.of(columns(machine)).size == taken.size + 1
    expect is_only_tests(saved_tests(machine))
  }
}
