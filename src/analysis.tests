import ./samples
import ./table_file

fn with_spare_state() -> Machine { table_file.read(samples.thermostat_text() + "state spare") }

test "failures come first, and the conditions that hold come last" {
  expect Analysis.of(with_spare_state()).findings()
    == [:failure(0), :failure(1), :failure(2), :twin(0), :unreachable(6), :holds(2)]
}

test "an unfinished search says that nothing holds, is unreachable or is covered" {
  analysis = Analysis.of(with_spare_state(), budget: 2)
  expect analysis.findings() == [:undecided(0), :undecided(1), :undecided(2), :twin(0)]
  expect analysis.test_sequences() fails Refusal { .. }
}
