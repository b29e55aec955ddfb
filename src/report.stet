// What `--check` finds, and prints for a build's log.
import ./analysis { Analysis, first_budget }
import ./app { App }
import ./machine { Machine }
import ./wording

// Nobody is there to press +, so this does, for as long as that would help.
pub fn analyze(take machine: Machine, budget: Size = first_budget) -> Frozen<Analysis> {
  require budget <= first_budget

  var app = App.new(machine, budget)
  while not app.analysis.is_finished() and not app.is_at_search_limit() { app.search_further() }
  app.analysis
}

// A search that stopped early may have missed a failure, so it can't pass.
pub fn has_passed(analysis: Analysis) -> Bool {
  analysis.failures.is_empty() and analysis.is_finished()
}

// This goes a line at a time, since a large table's failures can have millions of steps.
pub fn print(analysis: Analysis) {
  for finding in analysis.findings() {
    match finding {
      :failure(position) => {
        Console.print(wording.finding_text(analysis, finding))
        print_sequence(analysis, position)
      }
      :undecided(_) => Console.print(wording.finding_text(analysis, finding))
      :twin(_) | :unreachable(_) | :holds(_) => {}
    }
  }

  Console.print(last_line(analysis))
}

fn print_sequence(analysis: Analysis, failure: Size) {
  for number, step in analysis.replay(failure) {
    trigger = wording.trigger_text(analysis.machine, step)
    Console.print("  {number} {trigger} -> {wording.outcome_text(analysis.machine, step)}")
  }
}

fn last_line(analysis: Analysis) -> Text {
  if has_passed(analysis) {
    return "PASSED: every condition holds and no event is unhandled"
  }

  verdict = if analysis.failures.is_empty() { "UNFINISHED" } else { "FAILED" }
  "{verdict}: {wording.counts(analysis)}"
}
