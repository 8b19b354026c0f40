// The paper that a template is printed on, and what's on every page. Lengths are in millimeters.
import ./cut { Edge }
import ./pdf { Label, Page, Point }
import ./units { Unit }

// Both are landscape.
pub table Paper | width: F64 | height: F64 | bar_length: F64 | bar_name: Str {
  letter        | 279.4      | 215.9       | 101.6           | "4 in"
  a4            | 297.0      | 210.0       | 100.0           | "100 mm"
}

// Nothing may be printed within 10 mm of the edge. This leaves room for the width of a line.
pub const margin = 11.0

// Below this, a page is clear of its heading on either paper.
pub const below_heading = 189.0

pub fn for_unit(unit: Unit) -> Paper {
  if unit is :inches { :letter } else { :a4 }
}

pub spec fn names_edge(page: Page, edge: Edge) -> Bool {
  page.labels.size > 0 and page.labels[0].text == edge.heading()
}

// Returns a page that has only its heading, which names the edge and then what the page is.
pub fn headed_page(edge: Edge, title: Str) -> Page {
  claim names_edge(result, edge)

  labels: List<Label> = [
    Label { text: edge.heading(), at: Point { x: margin, y: 195.0 }, size: 5.0, is_bold: true },
    Label { text: title, at: Point { x: 100.0, y: 195.0 }, size: 5.0, is_bold: true },
  ]
  Page { labels }
}
