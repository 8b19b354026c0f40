// The pages after a template's pieces: how to use them, and then the table of marks. Lengths are in
// millimeters.
import ./cut { Edge }
import ./paper { Paper, below_heading, margin }
import ./pdf { Label, Page, Point }
import ./sheet { Sheet }

// At this size a line can have 126 characters, and the widest table has about 100.
const text_size = 3.4
const line_spacing = 3.6

// This keeps the steps and a sheet of 16 marks on one page, even with both warnings.
const lines_per_page = 50

pub fn draw(sheet: Sheet, edge: Edge, printed_on: Paper) -> List<Page> {
  claim every page in result { paper.names_edge(page, edge) }

  text = "{steps(printed_on)}\n\n{sheet.text}"
  lines = text.lines()
  var pages: List<Page> = [page_of(edge, lines.first_items(lines_per_page))]

  // All that comes before the table's rows fits on the first page.
  repeated = sheet.repeated_lines.map(line => line[..])
  for rows in lines[min(lines_per_page, lines.size)..].chunks(lines_per_page - repeated.size) {
    pages.push(page_of(edge, (copy repeated) + rows))
  }

  pages
}

fn steps(paper: Paper) -> Text {
  """
    Check  Print at 100%. Both bars on each piece's page must measure {paper.bar_name}, or print again.
    Join   Write each piece's row and column on its back, inside the border. Then trim to the borders.
           Butt the pieces with no overlap and tape them, with row 1 at the bottom and column 1 at the
           left. Cut along the heavy line, and keep the side with the band.
    Wrap   Draw the line of step 1 below. Wrap the strip print side out, with the cut toward the pipe's
           end and mark 0 at the throat. Match the top of the band to the line at both ends of the strip.
           The strip makes no allowance for the paper's thickness, so center any gap on the throat.
    Trace  Trace along the cut and tick each mark, in place of steps 2 and 3. Go on from step 4.
    """
}

fn page_of(edge: Edge, lines: [Str]) -> Page {
  claim paper.names_edge(result, edge)

  var page = paper.headed_page(edge, "Steps and table of marks")
  for row, text in lines {
    at = Point { x: margin, y: below_heading - F64(row) * line_spacing }
    page.labels.push(Label { text, at, size: text_size })
  }

  page
}
