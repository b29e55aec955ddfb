// The rows and columns. coverage.tests has which tests are planned.
import ./samples { saved_tests }
import ./table_file

test "transitions, ignored events and empty cells each have their own kind of row" {
  machine = table_file.read(
    "events x y\noutputs heat fan\nstartup a +fan\nstate a\nx: b +heat\ny: ignore\nstate b\ny: a -fan\nstate lost\nx: a"
  )
  expect saved_tests(machine) == """
    test,step,event,cell,state,heat,fan
    1,0,,startup,a,0,1
    1,1,x,transition,b,1,1
    1,2,y,transition,a,1,0
    1,3,y,ignored,a,1,0
    2,0,,startup,a,0,1
    2,1,x,transition,b,1,1
    2,2,x,unhandled,,,

    """
}

test "an output that's called state doesn't take the state's column" {
  expect saved_tests(table_file.read("events x\noutputs state heat\nstate a\nx: a +state")) == """
    test,step,event,cell,state,output.state,heat
    1,0,,startup,a,0,0
    1,1,x,transition,a,1,0

    """
}

fn columns(machine: Machine) -> List<Text> {
  saved_tests(machine).lines()[0].split(',').map(column => Text(column))
}

test "whatever the outputs are called, no two columns have one name" (
  seed: u32,
  choices: List<u8>,
) {
  var machine = samples.random_machine(seed)

  // An output can only clash by taking a column's name, so those are the names to try.
  for choice in choices.first_items(10) {
    taken = columns(machine)
    machine.add(:output, taken[choice % taken.size]) catch _ { continue }
    expect Set.of(columns(machine)).size == taken.size + 1
    expect is_only_tests(saved_tests(machine))
  }
}
