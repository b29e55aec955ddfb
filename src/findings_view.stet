// The lower part of the screen: what was found, and the sequence that reproduces the selected
// failure.
import extra/term_ui as ui
import extra/tui { Frame, Style }
import ./analysis { Finding }
import ./app { App }
import ./look { fitted }
import ./wording
import ./wrapping { Pane }

pub fn show(app: App) {
  ui.row(height: :percent(30), gap: 1, () => {
    ui.canvas((edit frame) => draw_list(edit frame, app))
    match app.selected_finding() {
      none => note("Press s to add a state, e an event, o an output or c a condition.")
      some(:failure(position)) =>
        ui.canvas((edit frame) => draw_sequence(edit frame, app, position))
      some(finding) => note(wording.explanation(app.analysis, finding))
    }
  })
}

fn note(text: Str) {
  ui.column(width: :fill, () => {
    ui.separator()
    ui.text(text)
  })
}

fn draw_title(edit frame: Frame, title: Str, has_focus: Bool) {
  frame.put(0, 0, "─".repeat(frame.columns), look.faint)
  frame.put(1, 0, " {title} ", if has_focus { look.accent } else { look.strong })
}

// The room below the title.
fn pane_of(frame: Frame, indent: Size) -> Pane {
  Pane { width: frame.columns, height: max(frame.rows - 1, 0), indent }
}

fn draw_list(edit frame: Frame, app: App) {
  findings = app.analysis.findings()
  has_focus = app.focus is :findings
  if findings.is_empty() { return draw_title(edit frame, "No findings", has_focus) }
  draw_title(edit frame, "Finding {app.finding + 1} of {findings.size}", has_focus)
  lines = pane_of(frame, indent: 2)
    .visible_lines(findings.size, app.finding, at => wording.headline(app.analysis, findings[at]))
  for row, line in lines {
    is_selected = line.position == app.finding
    style = Style {
      ..finding_style(findings[line.position]),
      reverse: is_selected and has_focus,
      underline: is_selected and not has_focus,
    }

    frame.put(0, 1 + row, fitted(line.text, frame.columns), style)
  }
}

fn finding_style(finding: Finding) -> Style {
  match finding {
    :failure(_) => look.bad
    :undecided(_) | :twin(_) | :unreachable(_) => look.doubtful
    :holds(_) => look.good
  }
}

fn draw_sequence(edit frame: Frame, app: App, failure: Size) {
  has_focus = app.focus is :findings
  draw_title(edit frame, wording.explanation(app.analysis, :failure(failure)), has_focus)
  steps = app.replay()
  machine = app.machine()
  triggers = steps.map(step => wording.trigger_text(machine, step))
  trigger_width = triggers.map(trigger => trigger.size).max() else panic("startup is a step")
  number_width = "{steps.size - 1}".size
  selected = if has_focus { app.step } else { steps.size - 1 }
  lines = pane_of(frame, indent: number_width + 1).visible_lines(steps.size, selected, at => {
    outcome = wording.outcome_text(machine, steps[at])
    "{"{at}".pad_start(number_width)} {triggers[at].pad_end(trigger_width)} → {outcome}"
  })

  for row, line in lines {
    style = if line.position == steps.size - 1 { look.bad } else { look.plain }
    frame.put(0, 1 + row, fitted(line.text, frame.columns), Style {
      ..style,
      reverse: has_focus and line.position == selected,
    })
  }
}
