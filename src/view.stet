// What the screen shows, and what each key does.
import extra/term_ui as ui
import extra/tui { Run, Style, display_width }
import ./app { Action, App }
import ./chart
import ./cut { Cut }
import ./entry
import ./field { Field, labeled_values }
import ./help
import ./grid { max_pieces }
import ./joint
import ./layout { Line, Room, pack }
import ./marks { Mark, MarkCount }
import ./saving
import ./setback
import ./sheet
import ./template
import ./units { Unit, degrees }
import ./styles

// The table gives way if it would leave less than this for the curve and the gap beside it. The
// widest table has 29 columns, so a roomy window always has its table.
const min_chart_columns = 31

// A window that's smaller than this leaves out the less useful lines, to make room for the curve.
const roomy_columns = 60
const roomy_rows = 18

// How many of those rows are for the warnings and the selected mark's measurements.
const roomy_warned_rows = 6

// A prompt's input goes below its label if it would be narrower than this beside it.
const min_input_columns = 12

// What can be saved: the sheet, which has the table of marks, or the full-size template.
pub table Document | extension: saving.Extension {
  sheet            | :txt
  template         | :pdf
}

// A value that's being typed.
pub data Prompt { field: Field, text: Text = "" }

// `notice` is about the last key, and goes away at the next one. `may_be_in_arrow` says that the
// last key was [ or O.
pub data State {
  app: App = App.new(),
  shows_table: Bool = true,
  shows_help: Bool = false,
  prompt: Prompt? = none,
  notice: Run? = none,
  may_be_in_arrow: Bool = false,
}

// The small letter makes a value smaller, the capital makes it larger, and the digit asks for it.
table keys_of(field: Field) -> (Char, Char, Char) {
  :main   => ('m', 'M', '1')
  :branch => ('b', 'B', '2')
  :wall   => ('w', 'W', '3')
  :angle  => ('a', 'A', '4')
}

// This runs again after every key, so the state is only changed inside a handler.
pub fn show(edit state: State) {
  ui.intercept_keys(event => {
    if event is :key(_, _) { state.notice = none }
    state.ends_split_arrow(event)
  })

  if state.shows_help { return help_screen(edit state) }
  if state.prompt is none { handle_keys(edit state) }

  ui.with_size((columns, rows) => joint_screen(edit state, columns, rows))
}

// An arrow key is sent as Esc, then [ or O, and then A, B, C or D. If the connection stalls, those
// arrive as keys of their own, and the last has to be dropped or it could nudge a value. The
// modifiers don't matter, since Esc and [ together read as Alt-[.
fn State.ends_split_arrow(edit self, event: tui.Event) -> Bool {
  was_in_arrow = replace(edit @may_be_in_arrow, event is :key(:char('[' | 'O'), _))
  was_in_arrow and event is :key(:char('A'..='D'), _)
}

fn joint_screen(edit state: State, columns: Size, rows: Size) {
  app = state.app
  is_roomy = columns >= roomy_columns and rows >= roomy_rows
  heading = banner(app, columns, setback.note(app.setback, app.unit))

  // The rows are given out in order of need. The body also gets any that are left.
  var room = Room { columns, rows }
  _ = room.reserve(room.height_of(heading[0]))
  prompt_rows = room.reserve(state.prompt.map(prompt => prompt.height(app.unit, room)) else 0)
  notice_rows = room.reserve(state.notice.map(notice => room.height_of([notice])) else 0)
  _ = room.reserve(least_body_height(app, room))

  // Each line asks by itself, so that the setback isn't lost to a word before it that's too wide.
  rest_of_heading = heading[1..].flat_map(line => room.fit_whole([line]))
  above = [heading[0]] + rest_of_heading + room.fit_whole(values(app, columns))

  // No key is listed while a warning is pushing out a measurement.
  warned_rows = room.reserve(warned_body_height(app, room))

  // `roomy_rows` allows for a heading and a notice of one row each. The keys give way to more, and
  // to long warnings, so that the curve doesn't have to.
  extra_rows = heading.size + notice_rows - 2 + max(warned_rows - roomy_warned_rows, 0)
  lists_keys = is_roomy and rows >= roomy_rows + extra_rows
  keys = if lists_keys { all_keys(app) } else { [("?", "help"), ("q", "quit")] }
  below = room.fit_whole(key_help(columns, keys))

  draw(above)
  ui.with_size((_, rows_left) => body(state, columns, rows_left, is_roomy))
  if state.notice is some(notice) {
    ui.column(height: :fixed(notice_rows), () => ui.styled_text([notice]))
  }

  if state.prompt is none { return draw(below) }
  ui.column(height: :fixed(prompt_rows), () => prompt_line(edit state, columns))
}

fn help_screen(edit state: State) {
  if ui.is_pressed(:char('?')) or ui.is_pressed(:escape) { state.shows_help = false }
  if ui.is_pressed(:char('q')) { ui.quit() }

  ui.with_size((columns, _) => {
    draw(banner(state.app, columns))
    help.page(state.app)
    draw(key_help(columns, [("Esc", "back"), ("↑↓", "scroll"), ("q", "quit")]))
  })
}

fn handle_keys(edit state: State) {
  for field in Field.all {
    (smaller, larger, typed) = keys_of(field)
    if ui.is_pressed(:char(typed)) { state.prompt = Prompt { field } }
    if ui.is_pressed(:char(smaller)) { state.act(:nudge(field, :down)) }
    if ui.is_pressed(:char(larger)) { state.act(:nudge(field, :up)) }
  }

  if ui.is_pressed(:left) or ui.is_pressed(:up) { state.act(:step_mark(:down)) }
  if ui.is_pressed(:right) or ui.is_pressed(:down) { state.act(:step_mark(:up)) }
  if ui.is_pressed(:char('n')) { state.act(:change_mark_count(:down)) }
  if ui.is_pressed(:char('N')) { state.act(:change_mark_count(:up)) }
  if ui.is_pressed(:char('f')) { state.act(:switch_step) }
  if ui.is_pressed(:char('e')) { state.act(:switch_edge) }
  if ui.is_pressed(:char('r')) { state.act(:switch_setback) }
  if ui.is_pressed(:char('u')) { state.act(:switch_unit) }
  if ui.is_pressed(:char('t')) { state.shows_table = not state.shows_table }
  if ui.is_pressed(:char('?')) { state.shows_help = true }
  if ui.is_pressed(:char('s')) { state.save(:sheet) }
  if ui.is_pressed(:char('p')) { state.save(:template) }
  if ui.is_pressed(:char('q')) { ui.quit() }
}

fn State.act(edit self, action: Action) {
  @app.apply(action) catch e { @explain_range(e.field) }
}

// The prompt stays open if the value is refused, so that it can be corrected.
fn State.submit(edit self, prompt: Prompt) {
  if not prompt.text.is_blank() {
    @app.apply(:set(prompt.field, entry.read(prompt.text, prompt.field, @app.unit))) catch e {
      return match e {
        entry.EntryError(:not_a_number) => @complain("Type a number, such as 60.3 or 2 3/8.")
        else => @explain_range(prompt.field)
      }
    }
  }

  @prompt = none
}

fn State.save(edit self, document: Document) {
  // What's saved is that document, for the joint that's set.
  claim before saving.save(contents, extension) {
    (old @app).cut() returns cut and match document {
      :sheet =>
        extension is :txt and contents == sheet.bench_sheet(cut, old @app.mark_count, old @app.unit)
      :template => extension is :pdf
        and template.document(cut, old @app.mark_count, old @app.unit) returns wanted
        and contents == wanted
    }
  }

  // It's saved whenever there is one.
  claim if document is :sheet and joint.can_be_made(@app.dimensions) { saving.save called }
  claim if @app.cut() returns cut and template.document(cut, @app.mark_count, @app.unit) returns _ {
    saving.save called
  }

  // The notice says what happened, and the joint stays as it was.
  claim @notice is some(notice)
    and if saving.save returned _ {
      any saving.save(_, _) returned name {
        match document {
          :sheet => notice.text == "Saved the table as {name}."
          :template => notice.text == "Saved the template as {name}. Print it at 100%."
        }
      }
    } else {
      notice.text.starts_with("Not saved: ")
    }

  claim identical(@app, old @app)

  cut = @app.cut() catch _ { return @complain("Not saved: this joint can't be cut.") }
  contents = document.contents(cut, @app.mark_count, @app.unit) catch e {
    return @complain(
      "Not saved: the template would take {e.count} pieces, and the most is {max_pieces}. "
        + "Press s for the table."
    )
  }

  name = saving.save(contents, document.extension) catch e {
    return @complain("Not saved: {e.unquoted()}")
  }

  @notice = Run { text: document.saved_as(name), style: styles.success_style }
}

fn Document.contents(self, cut: Cut, count: MarkCount, unit: Unit) -> Text {
  match self {
    :sheet => sheet.bench_sheet(cut, count, unit)
    :template => template.document(cut, count, unit)
  }
}

fn Document.saved_as(self, name: Str) -> Text {
  match self {
    :sheet => "Saved the table as {name}."
    :template => "Saved the template as {name}. Print it at 100%."
  }
}

fn State.explain_range(edit self, field: Field) {
  @complain("{field.label} has to stay between 0 and {field.write(field.limit(), @app.unit)}.")
}

pub fn State.complain(edit self, message: Str) {
  @notice = Run { text: message, style: styles.failure_style }
}

fn draw(lines: [Line]) {
  for line in lines { ui.styled_text(line) }
}

// The edge comes first, so that it's still there in the smallest window.
fn banner(app: App, columns: Size, note: Text? = none) -> List<Line> {
  style = Style {
    color: if app.edge is :inside { :green } else { :magenta },
    bold: true,
    reverse: true,
  }

  edge = Run { text: " {app.edge.heading()} ", style }
  var items: List<Line> = [[edge], [Run { text: "{app.unit.name}, {app.mark_count} marks" }]]
  if note is some(text) { items.push([Run { text, style: styles.value_style }]) }
  pack(columns, items)
}

fn values(app: App, columns: Size) -> List<Line> {
  pack(columns, labeled_values(app.dimensions, app.unit).map(value => {
    (smaller, larger, _) = keys_of(value.field)
    item: Line = [
      Run { text: "{smaller}/{larger} ", style: styles.key_style },
      Run { text: "{value.label} " },
      Run { text: value.text, style: styles.value_style },
    ]
    item
  }))
}

// The body can give up all its rows, unless it has a refusal to explain.
fn least_body_height(app: App, room: Room) -> Size {
  _ = app.cut() catch problem {
    return room.height_of([Run { text: problem.explanation(app.unit) }])
  }

  0
}

// Returns the rows for the warnings and the selected mark's measurements, or 0 with no warning.
fn warned_body_height(app: App, room: Room) -> Size {
  cut = app.cut() catch _ { return 0 }
  measured = marks.measure(cut, app.mark_count)
  due = warnings(cut, measured, app.unit)
  if due.is_empty() { return 0 }
  room.height_of_all(due + readout(app, measured[app.selected], room.columns))
}

fn body(state: State, columns: Size, rows: Size, is_roomy: Bool) {
  app = state.app
  var room = Room { columns, rows }
  cut = app.cut() catch problem { return refusal(problem.explanation(app.unit), room) }
  measured = marks.measure(cut, app.mark_count)

  // The warnings are drawn last, but nothing else gets a row until they all have theirs.
  due = warnings(cut, measured, app.unit)
  warned = room.fit_whole(due)
  if warned.size == due.size {
    measurements(state, cut, measured, edit room, is_roomy)
  } else {
    ui.spacer()
  }

  draw(warned)
}

fn warnings(cut: Cut, measured: [Mark], unit: Unit) -> List<Line> {
  sheet.warnings(cut, measured, unit).map(text => {
    line: Line = [Run { text, style: styles.failure_style }]
    line
  })
}

fn measurements(state: State, cut: Cut, measured: [Mark], edit room: Room, is_roomy: Bool) {
  (app, columns) = (state.app, room.columns)
  var below = readout(app, measured[app.selected], columns)
  if is_roomy {
    with_overall = below + pack(columns, [
      labeled("Circumference", app.unit.reading(cut.circumference())),
      labeled("Line to pipe end", app.unit.at_least(cut.greatest_depth())),
    ])
    if room.height_of_all(with_overall) + chart.min_rows <= room.rows { below = with_overall }
  }

  // The curve and the table only get rows once every measurement has.
  fitted = room.fit_whole(below)
  if fitted.size == below.size and room.rows >= chart.min_rows {
    curve_and_table(state, cut, measured, columns)
  } else {
    ui.spacer()
  }

  draw(fitted)
}

fn curve_and_table(state: State, cut: Cut, measured: [Mark], columns: Size) {
  app = state.app
  ui.row(height: :fill, gap: 2, () => {
    ui.canvas((edit frame) => chart.draw(edit frame, cut, measured, app.selected, app.unit))
    lines = sheet.short_table(measured, app.unit)
    if state.shows_table and columns - lines[0].size >= min_chart_columns {
      mark_table(lines, app.selected)
    }
  })
}

// `lines` starts with the headings. The rest scroll to keep the selected mark near the middle.
fn mark_table(lines: [Text], selected: Size) {
  ui.canvas(width: :fixed(lines[0].size), (edit frame) => {
    count = lines.size - 1
    shown = min(frame.rows - 1, count)
    if shown < 1 { return }

    first = (selected - shown / 2).clamp(0, count - shown)
    frame.put(0, 0, lines[0], Style { underline: true })
    for number in first..first + shown {
      style = if number == selected {
        Style { ..styles.selected_style, reverse: true }
      } else {
        Style {}
      }

      frame.put(0, 1 + number - first, lines[1 + number], style)
    }
  })
}

fn labeled(label: Str, value: Str, style: Style = styles.value_style) -> Line {
  [Run { text: "{label} " }, Run { text: value, style }]
}

fn readout(app: App, mark: Mark, columns: Size) -> List<Line> {
  other_edge = app.edge.other().name
  to_mark = pack(columns, [
    labeled("Mark", "{mark.number} at {degrees(mark.angle)}°", styles.selected_style),
    labeled("Around", app.unit.reading(mark.around), styles.selected_style),
    labeled("Line to cut", app.unit.reading(mark.depth), styles.selected_style),
  ])

  to_mark + pack(columns, [
    labeled("Grind {other_edge} edge back", app.unit.reading(mark.grind), styles.selected_style),
    labeled("Hollow", app.unit.reading(mark.hollow), styles.selected_style),
  ])
}

// The headline gives way to the reason.
fn refusal(explanation: Str, room: Room) {
  headline = "This joint can't be cut, so there's no table."
  ui.spacer()
  if room.height_of([Run { text: "{headline}\n{explanation}" }]) <= room.rows {
    ui.text(headline, style: styles.failure_style, align: :center)
  }

  ui.text(explanation, align: :center)
  ui.spacer()
}

fn Prompt.label(self, unit: Unit) -> Text {
  "{@field.label} ({if @field is :angle { "degrees" } else { unit.symbol }}): "
}

fn Prompt.fits_one_row(self, unit: Unit, columns: Size) -> Bool {
  display_width(@label(unit)) + min_input_columns <= columns
}

fn Prompt.height(self, unit: Unit, room: Room) -> Size {
  if @fits_one_row(unit, room.columns) { return 1 }
  room.height_of([Run { text: @label(unit) }]) + 1
}

fn prompt_line(edit state: State, columns: Size) {
  prompt = state.prompt else return
  if prompt.fits_one_row(state.app.unit, columns) {
    ui.row(() => label_and_input(edit state, prompt))
  } else {
    label_and_input(edit state, prompt)
  }

  if ui.is_pressed(:escape) { state.prompt = none }
}

// The input starts empty. If it held the value as it's shown, Enter alone could round the joint.
fn label_and_input(edit state: State, take prompt: Prompt) {
  ui.text(prompt.label(state.app.unit), style: styles.key_style)
  is_entered = ui.text_input("value", edit prompt.text, placeholder: "Enter sets it, Esc cancels")
  state.prompt = prompt
  if is_entered { state.submit(prompt) }
}

fn all_keys(app: App) -> List<(Text, Text)> {
  [
    ("←→", "mark"),
    ("mbwa", "smaller"),
    ("MBWA", "larger"),
    ("f", if app.has_fine_steps { "coarse steps" } else { "fine steps" }),
    ("1-4", "type a value"),
    ("e", "edge"),
    ("u", "units"),
    ("n/N", "mark count"),
    ("r", "setback"),
    ("t", "table"),
    ("s", "save"),
    ("p", "template"),
    ("?", "help"),
    ("q", "quit"),
  ]
}

fn key_help(columns: Size, keys: [(Text, Text)]) -> List<Line> {
  pack(columns, keys.map(((key, action)) => {
    item: Line = [Run { text: key, style: styles.key_style }, Run { text: " {action}" }]
    item
  }))
}
