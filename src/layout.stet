// Decides what a window has room for. `Layout.new` gives out the rows in order of need, so what
// comes last there is what a small window drops first.
import extra/tui { Run }
import ./chart
import ./content { Content, key_help }
import ./keys
import ./prompt_line
import ./room { Line, Room }
import ./state { State }

// Only a window of this size or more has the overall lengths or the whole list of keys.
const roomy_columns = 60
const roomy_rows = 18

// Apart from its heading and its notice, a window needs both of these for the whole list of keys.
// The first is for the warnings and the readout, and grows if they take more. The second is for the
// values, the curve, the overall lengths and the list itself.
const usual_warned_rows = 6
const other_rows = 10

// What fits, from the top of the window down. `middle_rows` are those that are left for the
// content's subject, and a curve is only drawn in them if `has_curve` is true.
pub data Layout {
  heading: List<Line>,
  values: List<Line>,
  middle_rows: Size,
  has_curve: Bool,
  readout: List<Line>,
  overall_lengths: List<Line>,
  warnings: List<Line>,
  notice_rows: Size,
  prompt_rows: Size,
  key_lines: List<Line>,
}

pub fn Layout.new(content: Content, state: State, columns: Size, rows: Size) -> Layout {
  is_roomy = columns >= roomy_columns and rows >= roomy_rows
  var room = Room { columns, rows }

  // 1. The edge, a prompt, a notice and a refusal's reason. Only these may be cut short.
  _ = room.reserve(room.height_of(content.heading[0]))
  prompt_rows = room.reserve(prompt_line.height(state, room))
  notice_rows = room.reserve(state.notice.map(notice => room.height_of([notice])) else 0)
  reason_rows = room.reserve(match content.subject {
    :refusal(reason) => room.height_of([Run { text: reason }])
    :curve(_, _) => 0
  })

  // 2. The rest of the heading, and the values. Each of the heading's lines asks by itself, so that
  // the setback isn't lost to a word before it that's too wide.
  heading = [content.heading[0]] + content.heading[1..].flat_map(line => room.fit_whole([line]))
  values = room.fit_whole(content.values)

  // 3. The keys, unless a prompt is in their place. If a warning is due they come after step 4, and
  // so its rows are spared. The whole list is only for a window that has room for every step.
  is_warned = not content.warnings.is_empty()
  warned_rows = if is_warned { room.height_of_all(content.warnings + content.readout) } else { 0 }
  rows_for_list =
    content.heading.size + notice_rows + max(warned_rows, usual_warned_rows) + other_rows
  hints = if is_roomy and rows >= rows_for_list {
    keys.hints(state.app)
  } else {
    keys.fewest_hints()
  }

  key_lines = if state.prompt is none {
    room.fit_whole(key_help(columns, hints), sparing: warned_rows)
  } else {
    []
  }

  // 4. The warnings, and then the readout if they all fit.
  warnings = room.fit_whole(content.warnings)
  readout = if warnings.size == content.warnings.size {
    room.fit_whole(content.readout)
  } else {
    []
  }

  // 5. The curve, if all of the readout fits. Its table goes beside it, and needs no more rows.
  has_curve = readout.size == content.readout.size and room.rows >= chart.min_rows

  // 6. The overall lengths, both or neither.
  has_overall =
    is_roomy and room.height_of_all(content.overall_lengths) + chart.min_rows <= room.rows
  overall_lengths = if has_overall { room.fit_whole(content.overall_lengths) } else { [] }

  Layout {
    heading,
    values,
    middle_rows: reason_rows + room.rows,
    has_curve,
    readout,
    overall_lengths,
    warnings,
    notice_rows,
    prompt_rows,
    key_lines,
  }
}
