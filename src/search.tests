import ./model
import ./samples

test "each reachable combination is found once, by a shortest sequence" (seed: u32) {
  machine = samples.random_machine(seed)
  search = explore(machine, 1000)
  layers = model.layers(machine)
  var reachable = Set<model.Position>(), found = Set<model.Position>()
  for layer in layers { reachable.add_all(layer) }
  for at, visit in search.visits {
    events = search.events_to(machine, at)
    position = model.run(machine, events) else panic("the sequence meets an empty cell")
    expect visit.combination
      == Combination { state: position.state, outputs: position.outputs(machine) }
    expect layers.find_where(layer => layer.has(position)) == events.size
    found.add(position)
  }

  expect search.has_every_combination() and found == reachable and search.visits.size == found.size
}

test "a search that runs out of budget says that it's incomplete" {
  expect not explore(samples.thermostat(), each(0, 1, 5)).has_every_combination()
  expect explore(samples.thermostat(), 8).has_every_combination()
}
