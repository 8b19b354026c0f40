// What the screen shows.
import extra/term_ui as ui
import extra/tui { Run, Style }
import ./app { App }
import ./chart
import ./cut { Cut }
import ./field { labeled_values }
import ./help
import ./keys { hints, keys_of }
import ./layout { Line, Room, pack }
import ./marks { Mark }
import ./prompt_line
import ./setback
import ./sheet
import ./state { State }
import ./styles
import ./units { Unit, degrees }

// The table gives way if it would leave less than this for the curve and the gap beside it. The
// widest table has 29 columns, so a roomy window always has its table.
const min_chart_columns = 31

// A window that's smaller than this leaves out the less useful lines, to make room for the curve.
const roomy_columns = 60
const roomy_rows = 18

// How many of those rows are for the warnings and the selected mark's measurements.
const roomy_warned_rows = 6

// This runs again after every key, so the state is only changed inside a handler.
pub fn show(edit state: State) {
  keys.handle(edit state)
  if state.shows_help { return help_screen(state.app) }

  ui.with_size((columns, rows) => joint_screen(edit state, columns, rows))
}

fn joint_screen(edit state: State, columns: Size, rows: Size) {
  app = state.app
  is_roomy = columns >= roomy_columns and rows >= roomy_rows
  heading = banner(app, columns, setback.note(app.setback, app.unit))

  // The rows are given out in order of need. The body also gets any that are left.
  var room = Room { columns, rows }
  _ = room.reserve(room.height_of(heading[0]))
  prompt_rows =
    room.reserve(state.prompt.map(prompt => prompt_line.height(prompt, app.unit, room)) else 0)
  notice_rows = room.reserve(state.notice.map(notice => room.height_of([notice])) else 0)
  _ = room.reserve(least_body_height(app, room))

  // Each line asks by itself, so that the setback isn't lost to a word before it that's too wide.
  rest_of_heading = heading[1..].flat_map(line => room.fit_whole([line]))
  above = [heading[0]] + rest_of_heading + room.fit_whole(values(app, columns))

  // No key is listed while a warning is pushing out a measurement.
  warned_rows = room.reserve(warned_body_height(app, room))

  // `roomy_rows` allows for a heading and a notice of one row each. The keys give way to more, and
  // to long warnings, so that the curve doesn't have to.
  extra_rows = heading.size + notice_rows - 2 + max(warned_rows - roomy_warned_rows, 0)
  lists_keys = is_roomy and rows >= roomy_rows + extra_rows
  keys = if lists_keys { hints(app) } else { [("?", "help"), ("q", "quit")] }
  below = room.fit_whole(key_help(columns, keys))

  draw(above)
  ui.with_size((_, rows_left) => body(state, columns, rows_left, is_roomy))
  if state.notice is some(notice) {
    ui.column(height: :fixed(notice_rows), () => ui.styled_text([notice]))
  }

  if state.prompt is none { return draw(below) }
  ui.column(height: :fixed(prompt_rows), () => prompt_line.show(edit state, columns))
}

fn help_screen(app: App) {
  ui.with_size((columns, _) => {
    draw(banner(app, columns))
    help.page(app)
    draw(key_help(columns, [("Esc", "back"), ("↑↓", "scroll"), ("q", "quit")]))
  })
}

fn draw(lines: [Line]) {
  for line in lines { ui.styled_text(line) }
}

// The edge comes first, so that it's still there in the smallest window.
fn banner(app: App, columns: Size, note: Text? = none) -> List<Line> {
  style = Style {
    color: if app.edge is :inside { :green } else { :magenta },
    bold: true,
    reverse: true,
  }

  edge = Run { text: " {app.edge.heading()} ", style }
  var items: List<Line> = [[edge], [Run { text: "{app.unit.name}, {app.mark_count} marks" }]]
  if note is some(text) { items.push([Run { text, style: styles.value_style }]) }
  pack(columns, items)
}

fn values(app: App, columns: Size) -> List<Line> {
  pack(columns, labeled_values(app.dimensions, app.unit).map(value => {
    (smaller, larger, _) = keys_of(value.field)
    item: Line = [
      Run { text: "{smaller}/{larger} ", style: styles.key_style },
      Run { text: "{value.label} " },
      Run { text: value.text, style: styles.value_style },
    ]
    item
  }))
}

// The body can give up all its rows, unless it has a refusal to explain.
fn least_body_height(app: App, room: Room) -> Size {
  _ = app.cut() catch problem {
    return room.height_of([Run { text: problem.explanation(app.unit) }])
  }

  0
}

// Returns the rows for the warnings and the selected mark's measurements, or 0 with no warning.
fn warned_body_height(app: App, room: Room) -> Size {
  cut = app.cut() catch _ { return 0 }
  measured = marks.measure(cut, app.mark_count)
  due = warnings(cut, measured, app.unit)
  if due.is_empty() { return 0 }
  room.height_of_all(due + readout(app, measured[app.selected], room.columns))
}

fn body(state: State, columns: Size, rows: Size, is_roomy: Bool) {
  app = state.app
  var room = Room { columns, rows }
  cut = app.cut() catch problem { return refusal(problem.explanation(app.unit), room) }
  measured = marks.measure(cut, app.mark_count)

  // The warnings are drawn last, but nothing else gets a row until they all have theirs.
  due = warnings(cut, measured, app.unit)
  warned = room.fit_whole(due)
  if warned.size == due.size {
    measurements(state, cut, measured, edit room, is_roomy)
  } else {
    ui.spacer()
  }

  draw(warned)
}

fn warnings(cut: Cut, measured: [Mark], unit: Unit) -> List<Line> {
  sheet.warnings(cut, measured, unit).map(text => {
    line: Line = [Run { text, style: styles.failure_style }]
    line
  })
}

fn measurements(state: State, cut: Cut, measured: [Mark], edit room: Room, is_roomy: Bool) {
  (app, columns) = (state.app, room.columns)
  var below = readout(app, measured[app.selected], columns)
  if is_roomy {
    with_overall = below + pack(columns, [
      labeled("Circumference", app.unit.reading(cut.circumference())),
      labeled("Line to pipe end", app.unit.at_least(cut.greatest_depth())),
    ])
    if room.height_of_all(with_overall) + chart.min_rows <= room.rows { below = with_overall }
  }

  // The curve and the table only get rows once every measurement has.
  fitted = room.fit_whole(below)
  if fitted.size == below.size and room.rows >= chart.min_rows {
    curve_and_table(state, cut, measured, columns)
  } else {
    ui.spacer()
  }

  draw(fitted)
}

fn curve_and_table(state: State, cut: Cut, measured: [Mark], columns: Size) {
  app = state.app
  ui.row(height: :fill, gap: 2, () => {
    ui.canvas((edit frame) => chart.draw(edit frame, cut, measured, app.selected, app.unit))
    lines = sheet.short_table(measured, app.unit)
    if state.shows_table and columns - lines[0].size >= min_chart_columns {
      mark_table(lines, app.selected)
    }
  })
}

// `lines` starts with the headings. The rest scroll to keep the selected mark near the middle.
fn mark_table(lines: [Text], selected: Size) {
  ui.canvas(width: :fixed(lines[0].size), (edit frame) => {
    count = lines.size - 1
    shown = min(frame.rows - 1, count)
    if shown < 1 { return }

    first = (selected - shown / 2).clamp(0, count - shown)
    frame.put(0, 0, lines[0], Style { underline: true })
    for number in first..first + shown {
      style = if number == selected {
        Style { ..styles.selected_style, reverse: true }
      } else {
        Style {}
      }

      frame.put(0, 1 + number - first, lines[1 + number], style)
    }
  })
}

fn labeled(label: Str, value: Str, style: Style = styles.value_style) -> Line {
  [Run { text: "{label} " }, Run { text: value, style }]
}

fn readout(app: App, mark: Mark, columns: Size) -> List<Line> {
  other_edge = app.edge.other().name
  to_mark = pack(columns, [
    labeled("Mark", "{mark.number} at {degrees(mark.angle)}°", styles.selected_style),
    labeled("Around", app.unit.reading(mark.around), styles.selected_style),
    labeled("Line to cut", app.unit.reading(mark.depth), styles.selected_style),
  ])

  to_mark + pack(columns, [
    labeled("Grind {other_edge} edge back", app.unit.reading(mark.grind), styles.selected_style),
    labeled("Hollow", app.unit.reading(mark.hollow), styles.selected_style),
  ])
}

// The headline gives way to the reason.
fn refusal(explanation: Str, room: Room) {
  headline = "This joint can't be cut, so there's no table."
  ui.spacer()
  if room.height_of([Run { text: "{headline}\n{explanation}" }]) <= room.rows {
    ui.text(headline, style: styles.failure_style, align: :center)
  }

  ui.text(explanation, align: :center)
  ui.spacer()
}

fn key_help(columns: Size, keys: [(Text, Text)]) -> List<Line> {
  pack(columns, keys.map(((key, action)) => {
    item: Line = [Run { text: key, style: styles.key_style }, Run { text: " {action}" }]
    item
  }))
}
