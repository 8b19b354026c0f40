// The pages after a template's pieces: how to use them, and then the table of marks. Lengths are in
// millimeters.
import ./cut { Cut }
import ./marks { MarkCount }
import ./paper { Paper, below_heading, margin }
import ./pdf { Label, Page, Point }
import ./sheet
import ./units { Unit }

// At this size a line can have 126 characters, and the widest table has about 100.
const text_size = 3.4
const line_spacing = 3.6

// This keeps the steps and a sheet of 16 marks on one page, even with both warnings.
const lines_per_page = 50

pub fn draw(cut: Cut, count: MarkCount, unit: Unit) -> List<Page> {
  claim every page in result { paper.names_edge(page, cut.edge) }

  text = "{steps(paper.for_unit(unit))}\n\n{sheet.bench_sheet(cut, count, unit)}"
  lines = text.lines()

  // Only the table's rows run on to a later page, so each of those starts with the warnings and
  // the rows' headings.
  warnings = sheet.warnings(cut, marks.measure(cut, count), unit)
  repeated = warnings.map(warning => warning[..]) + [lines[lines.size - count - 1]]
  var pages: List<Page> = [page_of(cut, lines.first_items(lines_per_page))]
  for rows in lines[min(lines_per_page, lines.size)..].chunks(lines_per_page - repeated.size) {
    pages.push(page_of(cut, (copy repeated) + rows))
  }

  pages
}

fn steps(paper: Paper) -> Text {
  """
    Check  Print at 100%. Both bars on each piece's page must measure {paper.bar_name}, or print again.
    Join   Write each piece's row and column on its back, inside the border. Then trim to the borders.
           Butt the pieces with no overlap and tape them, with row 1 at the bottom and column 1 at the
           left. Cut along the heavy line, and keep the side with the band.
    Wrap   Draw the line of step 1 below. Wrap the strip print side out, with the cut toward the pipe's
           end and mark 0 at the throat. Match the top of the band to the line at both ends of the strip.
           The strip makes no allowance for the paper's thickness, so center any gap on the throat.
    Trace  Trace along the cut and tick each mark, in place of steps 2 and 3. Go on from step 4.
    """
}

fn page_of(cut: Cut, lines: [Str]) -> Page {
  claim paper.names_edge(result, cut.edge)

  var page = paper.headed_page(cut.edge, "Steps and table of marks")
  for row, text in lines {
    at = Point { x: margin, y: below_heading - F64(row) * line_spacing }
    page.labels.push(Label { text, at, size: text_size })
  }

  page
}
