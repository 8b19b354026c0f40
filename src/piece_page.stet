// The page for one piece of the template. Lengths are in millimeters.
import ./band
import ./field { labeled_values }
import ./marks { Mark }
import ./paper { Paper, below_heading, margin }
import ./pdf { Label, Page, Point, Stroke }
import ./setback
import ./strip { Piece, Strip, reference_line_height }
import ./units { Unit }

// The piece's bottom left corner. The largest piece then just fits across Letter, beside its bar.
const corner = Point { x: 18.5, y: 28.0 }

// This is clear of the tallest piece.
const below_values = Point { x: margin, y: below_heading - 6.5 }

const cut_width = 0.6
const guide_width = 0.3
const border_width = 0.15

pub fn draw(strip: Strip, piece: Piece, marks: [Mark], unit: Unit) -> Page {
  claim paper.names_edge(result, strip.cut.edge)

  row = "Row {piece.row + 1} of {strip.grid.rows}"
  column = "column {piece.column + 1} of {strip.grid.columns}"
  var page = paper.headed_page(strip.cut.edge, "{row}, {column}")
  page.labels.push(values(strip, unit))
  if setback.note(strip.cut.setback, unit) is some(text) {
    page.labels.push(Label { text, at: below_values, size: 4.0, is_bold: true })
  }

  add_check_bars(edit page, paper.for_unit(unit))
  page.add(band.draw(strip, piece, marks), corner)
  page.add(outline(strip, piece), corner)
  page
}

// Returns the border, the reference line and the cut.
fn outline(strip: Strip, piece: Piece) -> Page {
  (width, height) = (strip.piece_width, strip.piece_height)
  border = [(0.0, 0.0), (width, 0.0), (width, height), (0.0, height), (0.0, 0.0)]
  var strokes: List<Stroke> = [line(border.map(((x, y)) => Point { x, y }), border_width)]
  if piece.row == 0 {
    strokes.push(line([0.0, width].map(x => Point { x, y: reference_line_height }), guide_width))
  }

  Page { strokes: strokes + piece.cut_lines.map(points => line(points, cut_width)) }
}

fn line(points: [Point], width: F64) -> Stroke { Stroke { points, width } }

fn values(strip: Strip, unit: Unit) -> Label {
  texts =
    labeled_values(strip.cut.joint.dimensions, unit).map(value => "{value.label} {value.text}")
  Label { text: texts.join("   "), at: Point { x: margin, y: below_heading - 1.0 }, size: 4.0 }
}

// One bar goes below the piece and one to its left, each with a tick at both ends.
fn add_check_bars(edit page: Page, paper: Paper) {
  text = "Check bar: {paper.bar_name} from tick to tick"
  for runs_up in [false, true] {
    for ends in [
      [(0.0, 1.0), (paper.bar_length, 1.0)],
      [(0.0, 0.0), (0.0, 2.0)],
      [(paper.bar_length, 0.0), (paper.bar_length, 2.0)],
    ] {
      points = ends.map(((along, inward)) => by_bar(runs_up, along, inward))
      page.strokes.push(line(points, guide_width))
    }

    page.labels.push(Label { text, at: by_bar(runs_up, 10.0, 4.3), size: 3.2, runs_up })
  }
}

// Returns the place that's so far along a bar from its start, and so far in from the margin.
fn by_bar(runs_up: Bool, along: F64, inward: F64) -> Point {
  if runs_up { return Point { x: margin + inward, y: corner.y + along } }
  Point { x: corner.x + along, y: margin + inward }
}
