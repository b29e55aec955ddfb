import ./samples
import ./table_file

fn with_spare_state() -> Machine { table_file.read(samples.thermostat_text() + "state spare") }

test "failures come first, and the conditions that hold come last" {
  expect Analysis.of(with_spare_state()).findings()
    == [:failure(0), :failure(1), :failure(2), :twin(0), :unreachable(6), :holds(2)]
}
