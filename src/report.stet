// Whether a table passes `--check`, and what that prints for a build's log.
import ./analysis { Analysis }
import ./failures { Problem, cannot_happen }
import ./machine { Machine }
import ./wording

// No sequence breaks a condition or meets an empty cell.
pub spec fn cannot_fail(machine: Machine) -> Bool {
  every problem: Problem { cannot_happen(machine, problem) }
}

// A search that stopped early may have missed a failure, so it can't pass.
pub fn has_passed(analysis: Analysis) -> Bool {
  claim result == (analysis.is_finished() and cannot_fail(analysis.machine))

  analysis.failures.is_empty() and analysis.is_finished()
}

// This goes a line at a time, since a large table's failures can have millions of steps.
pub fn print(analysis: Analysis) {
  for finding in analysis.findings() {
    match finding {
      :failure(position) => {
        Console.print(wording.finding_text(analysis, finding))
        print_sequence(analysis, position)
      }
      :undecided(_) => Console.print(wording.finding_text(analysis, finding))
      :twin(_) | :unreachable(_) | :holds(_) => {}
    }
  }

  Console.print(last_line(analysis))
}

fn print_sequence(analysis: Analysis, failure: Size) {
  for number, step in analysis.replay(failure) {
    trigger = wording.trigger_text(analysis.machine, step)
    Console.print("  {number} {trigger} -> {wording.outcome_text(analysis.machine, step)}")
  }
}

fn last_line(analysis: Analysis) -> Text {
  claim result.starts_with("PASSED") == (analysis.is_finished() and cannot_fail(analysis.machine))

  if has_passed(analysis) {
    return "PASSED: every condition holds and no event is unhandled"
  }

  verdict = if analysis.failures.is_empty() { "UNFINISHED" } else { "FAILED" }
  "{verdict}: {wording.counts(analysis)}"
}
