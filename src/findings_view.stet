// The lower part of the screen: what was found, and the sequence that reproduces the selected
// failure.
import extra/term_ui as ui
import extra/tui { Frame, Style }
import ./analysis { Finding }
import ./app { App }
import ./look { fitted }
import ./wording

pub fn show(app: App) {
  ui.row(height: :percent(30), gap: 1, () => {
    ui.canvas((edit frame) => draw_list(edit frame, app))
    match app.selected_finding() {
      none => note("Press s to add a state, e an event, o an output or c a condition.")
      some(:failure(position)) =>
        ui.canvas((edit frame) => draw_sequence(edit frame, app, position))
      some(finding) => note(wording.explanation(app.analysis, finding))
    }
  })
}

fn note(text: Str) {
  ui.column(width: :fill, () => {
    ui.separator()
    ui.text(text)
  })
}

fn draw_title(edit frame: Frame, title: Str, has_focus: Bool) {
  frame.put(0, 0, "─".repeat(frame.columns), look.faint)
  frame.put(1, 0, " {title} ", if has_focus { look.accent } else { look.strong })
}

fn draw_list(edit frame: Frame, app: App) {
  findings = app.analysis.findings()
  has_focus = app.focus is :findings
  if findings.is_empty() { return draw_title(edit frame, "No findings", has_focus) }
  draw_title(edit frame, "Finding {app.finding + 1} of {findings.size}", has_focus)
  first = look.first_visible(app.finding, findings.size, frame.rows - 1)
  for position in first..min(first + frame.rows - 1, findings.size) {
    is_selected = position == app.finding
    line = fitted(wording.headline(app.analysis, findings[position]), frame.columns)
    style = Style {
      ..finding_style(findings[position]),
      reverse: is_selected and has_focus,
      underline: is_selected and not has_focus,
    }

    frame.put(0, 1 + position - first, line, style)
  }
}

fn finding_style(finding: Finding) -> Style {
  match finding {
    :failure(_) => look.bad
    :undecided(_) | :twin(_) | :unreachable(_) => look.doubtful
    :holds(_) => look.good
  }
}

fn draw_sequence(edit frame: Frame, app: App, failure: Size) {
  has_focus = app.focus is :findings
  draw_title(edit frame, wording.explanation(app.analysis, :failure(failure)), has_focus)
  steps = app.replay()
  machine = app.machine()
  triggers = steps.map(step => if step.event is some(event) {
    machine.events[event]
  } else {
    Text("startup")
  })

  trigger_width = triggers.map(trigger => trigger.size).max() else panic("startup is a step")
  number_width = "{steps.size - 1}".size
  selected = if has_focus { app.step } else { steps.size - 1 }
  first = look.first_visible(selected, steps.size, frame.rows - 1)
  for at in first..min(first + frame.rows - 1, steps.size) {
    outcome = if steps[at].after is some(after) {
      "{machine.states[after.state].name} {wording.outputs_text(machine, after.outputs)}"
    } else {
      Text("? EMPTY")
    }

    line = "{"{at}".pad_start(number_width)} {triggers[at].pad_end(trigger_width)} → {outcome}"
    style = if at == steps.size - 1 { look.bad } else { look.plain }
    frame.put(0, 1 + at - first, fitted(line, frame.columns), Style {
      ..style,
      reverse: has_focus and at == selected,
    })
  }
}
