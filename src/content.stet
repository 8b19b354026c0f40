// All that the screen would say in a window that was tall enough. The cut, its marks and its
// warnings are worked out here, once.
import extra/tui { Run, Style }
import ./app { App }
import ./cut { Cut }
import ./field { labeled_values }
import ./keys { keys_of }
import ./marks { Mark }
import ./room { Line, pack }
import ./setback
import ./sheet
import ./styles
import ./units { Unit, degrees }

// The middle of the screen has the curve and its table, or else the reason why there are none.
pub type Subject = curve(Cut, List<Mark>) | refusal(reason: Text)

// `heading` starts with the edge. `readout` has the selected mark's measurements. A refusal has
// none of the last three.
pub data Content {
  heading: List<Line>,
  values: List<Line>,
  subject: Subject,
  readout: List<Line> = [],
  overall_lengths: List<Line> = [],
  warnings: List<Line> = [],
}

pub fn Content.new(app: App, columns: Size) -> Content {
  heading = banner(app, columns, setback.note(app.setback, app.unit))
  values = value_lines(app, columns)
  cut = app.cut() catch problem {
    return Content { heading, values, subject: :refusal(problem.explanation(app.unit)) }
  }

  measured = marks.measure(cut, app.mark_count)
  Content {
    heading,
    values,
    readout: readout(app, measured[app.selected], columns),
    overall_lengths: overall_lengths(cut, app.unit, columns),
    warnings: warnings(cut, measured, app.unit),
    subject: :curve(cut, measured),
  }
}

// The edge comes first, so that it's still there in the smallest window.
pub fn banner(app: App, columns: Size, note: Text? = none) -> List<Line> {
  style = Style {
    color: if app.edge is :inside { :green } else { :magenta },
    bold: true,
    reverse: true,
  }

  edge = Run { text: " {app.edge.heading()} ", style }
  var items: List<Line> = [[edge], [Run { text: "{app.unit.name}, {app.mark_count} marks" }]]
  if note is some(text) { items.push([Run { text, style: styles.value_style }]) }
  pack(columns, items)
}

fn value_lines(app: App, columns: Size) -> List<Line> {
  pack(columns, labeled_values(app.dimensions, app.unit).map(value => {
    (smaller, larger, _) = keys_of(value.field)
    item: Line = [
      Run { text: "{smaller}/{larger} ", style: styles.key_style },
      Run { text: "{value.label} " },
      Run { text: value.text, style: styles.value_style },
    ]
    item
  }))
}

fn labeled(label: Str, value: Str, style: Style = styles.value_style) -> Line {
  [Run { text: "{label} " }, Run { text: value, style }]
}

fn readout(app: App, mark: Mark, columns: Size) -> List<Line> {
  other_edge = app.edge.other().name
  to_mark = pack(columns, [
    labeled("Mark", "{mark.number} at {degrees(mark.angle)}°", styles.selected_style),
    labeled("Around", app.unit.reading(mark.around), styles.selected_style),
    labeled("Line to cut", app.unit.reading(mark.depth), styles.selected_style),
  ])

  to_mark + pack(columns, [
    labeled("Grind {other_edge} edge back", app.unit.reading(mark.grind), styles.selected_style),
    labeled("Hollow", app.unit.reading(mark.hollow), styles.selected_style),
  ])
}

fn overall_lengths(cut: Cut, unit: Unit, columns: Size) -> List<Line> {
  pack(columns, [
    labeled("Circumference", unit.reading(cut.circumference())),
    labeled("Line to pipe end", unit.at_least(cut.greatest_depth())),
  ])
}

fn warnings(cut: Cut, measured: [Mark], unit: Unit) -> List<Line> {
  sheet.warnings(cut, measured, unit).map(text => {
    line: Line = [Run { text, style: styles.failure_style }]
    line
  })
}

pub fn key_help(columns: Size, keys: [(Text, Text)]) -> List<Line> {
  pack(columns, keys.map(((key, action)) => {
    item: Line = [Run { text: key, style: styles.key_style }, Run { text: " {action}" }]
    item
  }))
}
