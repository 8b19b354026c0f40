// Writes pages of lines and text as a plain PDF. Every length is in millimeters, and a place is
// measured from the page's bottom left corner.
//
// The text is in Courier, which every reader has, and whose characters are all of one width.

pub data Point { x: F64, y: F64 }

// Straight lines from each point to the next. `gray` is from 0 for black to 1 for white.
pub data Stroke { points: List<Point>, width: F64, gray: F64 = 0.0 }

// One line of text, whose baseline starts `at` a place.
pub data Label { text: Text, at: Point, size: F64, is_bold: Bool = false, runs_up: Bool = false }

pub data Page { strokes: List<Stroke> = [], labels: List<Label> = [] }

const points_per_millimeter = 72.0 / 25.4

// The catalog, the list of pages and the two fonts come first. Then each page has two objects.
const first_page_object = 5

pub fn text_width(text: Str, size: F64) -> F64 { 0.6 * size * F64(text.char_count()) }

// Draws all of `other` on this page, with its bottom left corner at `corner`.
pub fn Page.add(edit self, other: Page, corner: Point) {
  @strokes += other.strokes.map(stroke => {
    Stroke { ..stroke, points: stroke.points.map(point => point.moved(corner)) }
  })

  @labels += other.labels.map(label => Label { ..label, at: label.at.moved(corner) })
}

fn Point.moved(self, by: Point) -> Point { Point { x: @x + by.x, y: @y + by.y } }

// Returns the whole file, which is all ASCII.
pub fn document(width: F64, height: F64, pages: [Page]) -> Text {
  references = List.filled_by(pages.size, at => "{first_page_object + 2 * at} 0 R")
  var objects: List<Text> = [
    "<< /Type /Catalog /Pages 2 0 R /ViewerPreferences << /PrintScaling /None >> >>",
    "<< /Type /Pages /Count {pages.size} /Kids [{references.join("\n")}] >>",
    font("Courier"),
    font("Courier-Bold"),
  ]
  for page in pages {
    objects.push(
      "<< /Type /Page /Parent 2 0 R /MediaBox [0 0 {length(width)} {length(height)}] "
        + "/Resources << /Font << /F1 3 0 R /F2 4 0 R >> >> /Contents {objects.size + 2} 0 R >>"
    )
    contents = page.contents()
    objects.push("<< /Length {contents.size} >>\nstream\n{contents}\nendstream")
  }

  file_of(objects)
}

fn font(name: Str) -> Text {
  "<< /Type /Font /Subtype /Type1 /BaseFont /{name} /Encoding /WinAnsiEncoding >>"
}

// Numbers the objects from 1, and ends with the index of where each one starts.
fn file_of(objects: [Text]) -> Text {
  var file = "%PDF-1.6\n", index = "xref\n0 {objects.size + 1}\n0000000000 65535 f \n"
  for at, object in objects {
    index += "{file.size.zero_pad(10)} 00000 n \n"
    file += "{at + 1} 0 obj\n{object}\nendobj\n"
  }

  trailer = "trailer\n<< /Size {objects.size + 1} /Root 1 0 R >>\nstartxref\n{file.size}\n%%EOF\n"
  file + index + trailer
}

fn Page.contents(self) -> Text {
  // Ends and corners are round, so no ink is more than half a line's width from its points.
  var commands: List<Text> = ["1 J 1 j"]
  for stroke in @strokes {
    commands.push("{length(stroke.width)} w {stroke.gray.to_fixed(2)} G")
    for at, point in stroke.points {
      commands.push("{place(point)} {if at == 0 { "m" } else { "l" }}")
    }

    commands.push("S")
  }

  for label in @labels {
    typeface = "/F{if label.is_bold { 2 } else { 1 }} {length(label.size)} Tf"
    position = "{if label.runs_up { "0 1 -1 0" } else { "1 0 0 1" }} {place(label.at)} Tm"
    commands.push("BT {typeface} {position} ({escaped(label.text)}) Tj ET")
  }

  commands.join("\n")
}

// A PDF's lengths are in points.
fn length(millimeters: F64) -> Text { (millimeters * points_per_millimeter).to_fixed(5) }
fn place(point: Point) -> Text { "{length(point.x)} {length(point.y)}" }

fn escaped(text: Str) -> Text {
  var written = ""
  for character in text.chars {
    match character {
      '(' | ')' | '\\' => written += "\\{character}"
      ' '..='~' => written.push_char(character)
      '°' => written += "\\260"
      else => panic("the program prints only ASCII and the degree sign")
    }
  }

  written
}
