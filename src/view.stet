// Draws the screen. content.stet has what there is to say, and layout.stet decides how much fits.
import extra/term_ui as ui
import extra/tui { Run, Style }
import ./app { App }
import ./chart
import ./content { Content, banner, key_help }
import ./cut { Cut }
import ./help
import ./keys
import ./layout { Layout }
import ./marks { Mark }
import ./prompt_line
import ./room { Line, Room }
import ./sheet
import ./state { State }
import ./styles

// The table gives way if it would leave less than this for the curve and the gap beside it. The
// widest table has 29 columns, so a roomy window always has its table.
const min_chart_columns = 31

// This runs again after every key, so the state is only changed inside a handler.
pub fn show(edit state: State) {
  keys.handle(edit state)
  if state.shows_help { return help_screen(state.app) }

  ui.with_size((columns, rows) => joint_screen(edit state, columns, rows))
}

fn help_screen(app: App) {
  ui.with_size((columns, _) => {
    draw(banner(app, columns))
    help.page(app)
    draw(key_help(columns, [("Esc", "back"), ("↑↓", "scroll"), ("q", "quit")]))
  })
}

fn joint_screen(edit state: State, columns: Size, rows: Size) {
  content = Content(state.app, columns)
  layout = Layout(content, state, columns, rows)

  draw(layout.heading)
  draw(layout.values)
  ui.column(height: :fixed(layout.middle_rows), () => match content.subject {
    :curve(cut, measured) => if layout.has_curve { curve_and_table(state, cut, measured, columns) }
    :refusal(reason) => refusal(reason, Room { columns, rows: layout.middle_rows })
  })

  draw(layout.readout)
  draw(layout.overall_lengths)
  draw(layout.warnings)
  if state.notice is some(notice) {
    ui.column(height: :fixed(layout.notice_rows), () => ui.styled_text([notice]))
  }

  if state.prompt is not none {
    ui.column(height: :fixed(layout.prompt_rows), () => prompt_line.show(edit state, columns))
  }

  draw(layout.key_lines)
}

fn draw(lines: [Line]) {
  for line in lines { ui.styled_text(line) }
}

fn curve_and_table(state: State, cut: Cut, measured: [Mark], columns: Size) {
  app = state.app
  ui.row(height: :fill, gap: 2, () => {
    ui.canvas((edit frame) => chart.draw(edit frame, cut, measured, app.selected, app.unit))
    lines = sheet.short_table(measured, app.unit)
    if state.shows_table and columns - lines[0].size >= min_chart_columns {
      mark_table(lines, app.selected)
    }
  })
}

// `lines` starts with the headings. The rest scroll to keep the selected mark near the middle.
fn mark_table(lines: [Text], selected: Size) {
  ui.canvas(width: :fixed(lines[0].size), (edit frame) => {
    count = lines.size - 1
    shown = min(frame.rows - 1, count)
    if shown < 1 { return }

    first = (selected - shown / 2).clamp(0, count - shown)
    frame.put(0, 0, lines[0], Style { underline: true })
    for number in first..first + shown {
      style = if number == selected {
        Style { ..styles.selected_style, reverse: true }
      } else {
        Style {}
      }

      frame.put(0, 1 + number - first, lines[1 + number], style)
    }
  })
}

// The headline gives way to the reason.
fn refusal(reason: Str, room: Room) {
  headline = "This joint can't be cut, so there's no table."
  ui.spacer()
  if room.height_of([Run { text: "{headline}\n{reason}" }]) <= room.rows {
    ui.text(headline, style: styles.failure_style, align: :center)
  }

  ui.text(reason, align: :center)
  ui.spacer()
}
