// The full-size template, to print and wrap around the branch.
import ./cut { Cut }
import ./paper
import ./pdf
import ./piece_page
import ./strip { Strip }
import ./units { Unit }

// Returns the whole PDF, or fails if it would take too many pieces.
pub fn document(cut: Cut, unit: Unit) -> Text {
  strip = Strip(cut)
  pages = strip.pieces().map(piece => piece_page.draw(strip, piece, unit))
  pdf.document(paper.for_unit(unit).width, paper.for_unit(unit).height, pages)
}
