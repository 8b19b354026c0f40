// Reads a PDF back as what would be on the paper, in millimeters. It finds each page as a reader
// does, by the file's index, and stops at anything that it doesn't know. Like the model, it calls
// none of the program's code.

pub data Spot { x: F64, y: F64 }
pub data Path { spots: List<Spot>, width: F64, gray: F64 }
pub data Words { text: Text, at: Spot, size: F64, font: Text, runs_up: Bool }
pub data Paper { width: F64, height: F64, paths: List<Path> = [], words: List<Words> = [] }

pub data Area { left: F64, bottom: F64, right: F64, top: F64 }

pub fn Area.holds(self, other: Area) -> Bool {
  @left <= other.left and other.right <= @right and @bottom <= other.bottom and other.top <= @top
}

pub fn Area.overlaps(self, other: Area) -> Bool {
  @left < other.right and other.left < @right and @bottom < other.top and other.bottom < @top
}

pub fn Area.grown(self, by: F64) -> Area {
  Area { left: @left - by, bottom: @bottom - by, right: @right + by, top: @top + by }
}

// Returns the area that the middle of the line stays in.
pub fn Path.area(self) -> Area {
  Spot { x, y } = @spots[0]
  var area = Area { left: x, bottom: y, right: x, top: y }
  for spot in @spots {
    (area.left, area.right) = (min(area.left, spot.x), max(area.right, spot.x))
    (area.bottom, area.top) = (min(area.bottom, spot.y), max(area.top, spot.y))
  }

  area
}

// Courier's characters are 0.6 of its size wide, and reach 0.8 above the baseline and 0.25 below.
pub fn Words.area(self) -> Area {
  Spot { x, y } = @at
  (length, above, below) = (0.6 * @size * F64(@text.char_count()), 0.8 * @size, 0.25 * @size)
  if @runs_up {
    return Area { left: x - above, bottom: y, right: x + below, top: y + length }
  }

  Area { left: x, bottom: y - below, right: x + length, top: y + above }
}

pub fn Paper.text(self) -> Text { @words.map(words => words.text).join("\n") }

fn between(text: Str, start: Str, end: Str) -> Text {
  (_, some(rest)) = text.cut_text(start) else panic("there's no {start}")
  (found, some(_)) = rest.cut_text(end) else panic("there's no {end} after {start}")
  found
}

fn whole(word: Str) -> Int { word.to_int() else panic("{word} isn't a whole number") }

fn number(word: Str) -> F64 {
  expect word.bytes.all(byte => byte is '0'..='9' | '.')
  word.to_float() else panic("{word} isn't a number")
}

fn millimeters(points: Str) -> F64 { number(points) / 72.0 * 25.4 }
fn spot(x: Str, y: Str) -> Spot { Spot { x: millimeters(x), y: millimeters(y) } }

// Returns the objects by their numbers.
fn objects_of(file: Str) -> Map<Int, Text> {
  index = file[whole(between(file.last_bytes(40), "startxref\n", "\n%%EOF\n"))..]
  count = whole(between(index, "xref\n0 ", "\n"))
  entries = between(index, "xref\n0 {count}\n", "trailer\n")
  expect index.starts_with("xref\n") and index.contains("/Size {count} ")
  expect entries.size == 20 * count and entries.starts_with("0000000000 65535 f \n")

  var objects = Map<Int, Text>()
  for id in 1..count {
    expect entries[20 * id + 10..20 * id + 20] == " 00000 n \n"
    object = file[whole(entries[20 * id..20 * id + 10])..]
    expect object.starts_with("{id} 0 obj\n")
    objects[id] = between(object, "obj\n", "\nendobj\n")
  }

  objects
}

fn referred_id(text: Str, key: Str) -> Int { whole(between(text, "{key} ", " 0 R")) }

pub fn read(file: Str) -> List<Paper> {
  expect file.starts_with("%PDF-1.") and file.is_ascii()
  objects = objects_of(file)
  catalog = objects[referred_id(file.last_bytes(80), "/Root")]
  tree_id = referred_id(catalog, "/Pages")
  kids = between(objects[tree_id], "/Kids [", "]").replace("0 R", "").words().map(whole)
  expect catalog.contains("/Type /Catalog ")
  expect objects[tree_id].contains("/Type /Pages /Count {kids.size} ")

  kids.map(id => {
    page = objects[id]
    expect page.contains("/Type /Page ") and referred_id(page, "/Parent") == tree_id
    read_page(page, objects)
  })
}

fn read_page(page: Str, objects: Map<Int, Text>) -> Paper {
  size = between(page, "/MediaBox [0 0 ", "]").words().map(millimeters)
  stream = objects[referred_id(page, "/Contents")]
  contents = between(stream, ">>\nstream\n", "\nendstream")
  expect stream.starts_with("<< /Length {contents.size} >>") and contents.starts_with("1 J 1 j")

  var paper = Paper { width: size[0], height: size[1] }
  var path = Path { spots: [], width: 0.0, gray: 0.0 }
  for line in contents.lines()[1..] {
    match line.words().list() {
      [width, "w", gray, "G"] => (path.width, path.gray) = (millimeters(width), number(gray))
      [x, y, command] => {
        expect command == if path.spots.is_empty() { "m" } else { "l" }
        path.spots.push(spot(x, y))
      }
      ["S"] => {
        expect path.spots.size >= 2
        paper.paths.push(Path { ..path, spots: replace(edit path.spots, []) })
      }
      ["BT", name, font_size, "Tf", a, b, c, d, x, y, "Tm", ..] => {
        font = objects[referred_id(page, name)]
        turn = "{a} {b} {c} {d}"
        expect font.contains("/Encoding /WinAnsiEncoding") and turn is "1 0 0 1" | "0 1 -1 0"
        paper.words.push(Words {
          text: unescaped(between(line, " Tm (", ") Tj ET")),
          at: spot(x, y),
          size: millimeters(font_size),
          font: between(font, "/BaseFont /", " "),
          runs_up: turn == "0 1 -1 0",
        })
      }
      else => panic("{line} isn't known")
    }
  }

  expect path.spots.is_empty()
  paper
}

fn unescaped(written: Str) -> Text {
  var text = "", is_escaped = false
  for character in written.replace("\\260", "°").chars {
    expect is_escaped or character is not '(' | ')'
    is_escaped = character == '\\' and not is_escaped
    if not is_escaped { text.push_char(character) }
  }

  text
}
