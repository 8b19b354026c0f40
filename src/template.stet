// The full-size template, to print and wrap around the branch.
import ./cut { Cut }
import ./last_pages
import ./marks { MarkCount }
import ./paper { names_edge }
import ./pdf
import ./piece_page
import ./sheet { Sheet }
import ./strip { Strip }
import ./units { Unit }

// Returns the whole PDF, or fails if it would take too many pieces.
pub fn document(cut: Cut, count: MarkCount, unit: Unit) -> Text {
  // Whatever is written has the edge on every page.
  claim before pdf.document(_, _, pages) {
    every page in pages { names_edge(page, cut.edge) }
  }

  strip = Strip(cut)
  measured = marks.measure(cut, count)
  pieces = strip.pieces().map(piece => piece_page.draw(strip, piece, measured, unit))
  printed_on = paper.for_unit(unit)
  pages = pieces + last_pages.draw(Sheet(cut, measured, unit), cut.edge, printed_on)
  pdf.document(printed_on.width, printed_on.height, pages)
}
