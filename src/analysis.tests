import ./samples
import ./table_file

fn with_spare_state() -> Machine { table_file.read(samples.thermostat_text() + "state spare") }

test "failures come first, and the conditions that hold come last" {
  expect Analysis.of(with_spare_state()).findings()
    == [:failure(0), :failure(1), :failure(2), :twin(0), :unreachable(6), :holds(2)]
}

fn listener(conditions: Str) -> Machine { table_file.read(samples.listener_text(3) + conditions) }

test "a combination counts once for each way that the condition's since parts can stand" {
  (condition, ways) = each(
    ("+s and @e0", 1),
    ("@e0 without (@e0 since @r)", 2),
    ("@r and (@e0 since @r) and (@e0 since @r)", 2),
    ("-s and (@e0 since @r) and (@e1 since @r) and (@e2 since @r)", 8),
  )
  machine = listener("never {condition}")
  expect Analysis.of(machine, budget: ways).findings() == [:undecided(0)]
  expect Analysis.of(machine, budget: ways + 1).findings() == [:holds(0)]
}

test "a condition that reaches the limit holds up no other, and doesn't stop the tests" {
  analysis = Analysis.of(
    listener(
      "never -s and (@e0 since @r) and (@e1 since @r)\nnever @r and (@e0 since @r)\nstate lost"
    ),
    budget: 3,
  )
  expect analysis.findings() == [:undecided(0), :unreachable(1), :holds(1)]
  expect analysis.test_sequences() == Analysis.of(listener("")).test_sequences()
}

test "an unfinished search says that nothing holds, is unreachable or is covered" {
  analysis = Analysis.of(with_spare_state(), budget: 2)
  expect analysis.findings() == [:undecided(0), :undecided(1), :undecided(2), :twin(0)]
  expect analysis.test_sequences() fails Refusal { .. }
}
