// Does with a printed template what a welder would: trims its pieces, joins them and measures them.
// It goes only by the paper and the model. Lengths are in millimeters.
import ./model { Model }
import ./printout { Area, Paper, Path, Spot, Words }

// `paths` and `words` are what's inside the border, with their places on the joined strip.
pub data Trimmed {
  row: Int,
  column: Int,
  area: Area,
  paths: List<Path>,
  words: List<Words>,
  offcut: Paper,
}

pub data Template { papers: List<Paper>, pieces: List<Trimmed> }

// A PDF's numbers are rounded.
pub fn is_near(a: F64, b: F64) -> Bool { (a - b).abs() < 0.001 }

fn is_border(path: Path) -> Bool { path.spots.size == 5 and path.spots[0] == path.spots[4] }

// Puts a piece where its page says that it goes.
fn trim(paper: Paper) -> Trimmed {
  [border] = paper.paths.filter(is_border) else panic("a piece has one border")
  [row, column] = ["Row", "column"].map(label => {
    var reader = model.after(paper.text(), label)
    (reader.next().to_int() else panic("there's no {label}")) - 1
  }) else panic("there are two")

  printed = border.area()
  (width, height) = (printed.right - printed.left, printed.top - printed.bottom)
  (left, bottom) = (F64(column) * width, F64(row) * height)
  shift = Spot { x: left - printed.left, y: bottom - printed.bottom }
  var piece = Trimmed {
    row,
    column,
    area: Area { left, bottom, right: left + width, top: bottom + height },
    paths: [],
    words: [],
    offcut: Paper { ..paper, paths: [], words: [] },
  }

  for path in paper.paths.filter(path => not is_border(path)) {
    if printed.grown(0.001).holds(path.area()) {
      piece.paths.push(Path { ..path, spots: path.spots.map(spot => moved(spot, shift)) })
    } else {
      expect not printed.grown(1.0).overlaps(path.area())
      piece.offcut.paths.push(path)
    }
  }

  for words in paper.words {
    if printed.overlaps(words.area()) {
      piece.words.push(Words { ..words, at: moved(words.at, shift) })
    } else {
      piece.offcut.words.push(words)
    }
  }

  expect border.width <= 0.2
  piece
}

fn moved(spot: Spot, by: Spot) -> Spot { Spot { x: spot.x + by.x, y: spot.y + by.y } }

pub fn Template.new(file: Str) -> Template {
  papers = printout.read(file)
  Template { papers, pieces: papers.filter(paper => paper.paths.any(is_border)).map(trim) }
}

// Returns the heaviest lines.
pub fn Template.cut(self) -> List<List<(F64, F64)>> {
  widths = @papers.flat_map(paper => paper.paths.map(path => path.width))
  heaviest = widths.max() else panic("nothing is drawn")
  @pieces
    .flat_map(piece => piece.paths.filter(path => path.width == heaviest))
    .map(path => path.spots.map(spot => (spot.x, spot.y)))
}

// Measures from the reference line to the cut, this far around.
pub fn Template.depth_at(self, x: F64) -> F64 {
  for line in @cut() {
    for at in 1..line.size {
      (from, to) = (line[at - 1], line[at])
      if from.0 < to.0 and from.0 - 1e-4 <= x <= to.0 + 1e-4 {
        return from.1 + (to.1 - from.1) * (x - from.0) / (to.0 - from.0) - 25.0
      }
    }
  }

  panic("there's no cut at {x}")
}

// Says how many pieces there are and how large, as in "2 of 179.5 by 127.3".
pub fn Template.summary(self) -> Text {
  Area { right, top, .. } = @pieces[0].area
  "{@pieces.size} of {right.to_fixed(1)} by {top.to_fixed(1)}"
}

// Returns the steps for the template, and the sheet after them. Each later page has to repeat the
// warnings and the table's headings, and every line has to start at the same place, in type of one
// size.
pub fn Template.last_text(self) -> (Text, Text) {
  var lines = List<Text>()
  for page, paper in @papers[@pieces.size..] {
    body = paper.words.filter(words => words.font == "Courier").sorted_by(words => -words.at.y)
    expect body.all(words => is_near(words.at.x, 11.0) and is_near(words.size, 3.4))
    texts = body.map(words => words.text)
    repeated = lines.filter(line => model.is_warning(line) or line.starts_with("Mark  Degrees"))
    expect page == 0 or repeated.any(line => line.starts_with("Mark  Degrees"))
    expect texts[..repeated.size] == repeated
    lines.extend(texts[repeated.size..])
  }

  start = lines.find_where(line => line.starts_with("Pipe saddle")) else panic("there's no sheet")
  (lines[..start].join("\n"), lines[start..].join("\n") + "\n")
}

// Returns the words of one of the template's steps, however they're wrapped, in small letters.
pub fn Template.step(self, name: Str) -> Text {
  steps = @last_text().0.replace("\n ", " ")
  step = steps.lines().first_where(line => line.starts_with(name)) else panic("there's no {name}")
  step.words().list()[1..].join(" ").lower_ascii()
}

// Checks all that's promised of a template.
pub fn Template.check(self, joint: Model) {
  for paper in @papers { check_paper(paper, joint) }

  ((rows, columns), (width, height)) = (joint.grid(), joint.strip())
  expect @pieces.size == rows * columns
  for page, piece in @pieces {
    place = "Row {page / columns + 1} of {rows}, column {page % columns + 1} of {columns}"
    expect @papers[page].text().lines().has(place)
    expect is_near(piece.area.right - piece.area.left, width / F64(columns))
    expect is_near(piece.area.top - piece.area.bottom, height / F64(rows))
    expect piece.offcut.text().contains(place) and piece.offcut.text().contains(joint.heading())
    joint.check_values(piece.offcut.text())
    check_bars(piece.offcut, joint)

    reference = piece.paths.any(path => {
      path.width < 0.5 and path.joins(piece.area.left, 25.0, piece.area.right, 25.0)
    })

    if piece.row == 0 { expect reference }
    check_mark_lines(piece, joint)
    check_band(piece, joint)
  }

  joint.check_cut(@cut())
  @check_numbers(joint)
  @check_trimming()
  @check_wrapping()
  joint.check_sheet(@last_text().1)
  for paper in @papers {
    if paper.text().contains("Line to cut") { joint.check_warnings(paper.text()) }
  }
}

// Trimming throws away all that's outside the borders, so the steps have to use it before then.
fn Template.check_trimming(self) {
  steps = @last_text().0.lower_ascii()
  (untrimmed, _) = steps.cut_text("trim")
  for needed in ["bar", "row", "column"] {
    survives =
      @pieces.all(piece => piece.words.any(words => words.text.lower_ascii().contains(needed)))
    expect survives or untrimmed.contains(needed)
  }
}

// Wrap has to allow for what the strip does on a real branch.
fn Template.check_wrapping(self) {
  wrap = @step("Wrap")

  // Paper of any thickness has further to go than the pipe's circumference, so it leaves a gap.
  expect wrap.contains("gap") and not wrap.contains("meet")

  // Paper on both sides of the line hides it, except at the strip's ends.
  Area { bottom, top, .. } = @pieces[0].area
  if bottom < 25.0 < top { expect wrap.contains("both ends") }
}

pub fn is_mark_line(path: Path) -> Bool { path.width <= 0.2 }

// Each mark's line has to cross the piece as far as the cut, and there may be no other thin line.
fn check_mark_lines(piece: Trimmed, joint: Model) {
  Area { left, bottom, right, top } = piece.area
  var lines = piece.paths.filter(is_mark_line)
  for mark in 0..=joint.count {
    x = joint.around(mark) / 1e6
    if x < left - 0.001 or x > right + 0.001 { continue }

    end = min(25.0 + joint.depth(mark) / 1e6, top)
    if lines.find_where(line => line.joins(x, bottom, x, end)) is some(at) {
      _ = lines.remove(at)
    } else {
      expect end < bottom + 0.001
    }
  }

  expect lines.is_empty()
}

fn check_band(piece: Trimmed, joint: Model) {
  expect piece.words.count(words => words.text == "KEEP THIS SIDE") == Int(piece.row == 0)
  band = Area { ..piece.area, top: 25.0 }
  if joint.strip().0 >= 3.0 { expect piece.words.all(words => band.holds(words.area())) }
}

// Each number has to be beside its own line and clear of the next, on the joined strip. One may
// only be left out if another is near.
fn Template.check_numbers(self, joint: Model) {
  numbers = @pieces.flat_map(piece => piece.words.filter(words => words.text != "KEEP THIS SIDE"))
  var beside_a_line = 0
  for mark in 0..=joint.count {
    x = joint.around(mark) / 1e6
    gaps = numbers.map(words => (words.text, max(words.area().left - x, x - words.area().right)))
    if gaps.any(((text, gap)) => text == "{mark % joint.count}" and is_near(gap, 0.4)) {
      beside_a_line += 1
    } else if joint.strip().0 >= 4.0 {
      expect gaps.any(((_, gap)) => gap < 5.5)
    }
  }

  expect beside_a_line == numbers.size
  for at in 1..numbers.size {
    expect numbers[at].area().left - numbers[at - 1].area().right > 1.4
  }
}

fn Path.joins(self, x: F64, y: F64, to_x: F64, to_y: F64) -> Bool {
  [from, to] = @spots else return false
  is_near(from.x, x) and is_near(from.y, y) and is_near(to.x, to_x) and is_near(to.y, to_y)
}

fn check_paper(paper: Paper, joint: Model) {
  (width, height) = if joint.is_metric { (297.0, 210.0) } else { (11.0 * 25.4, 8.5 * 25.4) }
  expect is_near(paper.width, width) and is_near(paper.height, height)
  expect paper.text().lines().has(joint.heading())
  expect not paper.text().contains(Model { fits_inside: not joint.fits_inside }.heading())

  printable = Area { left: 0.0, bottom: 0.0, right: width, top: height }.grown(-10.0)
  for path in paper.paths { expect printable.holds(path.area().grown(path.width / 2.0)) }

  areas = paper.words.map(words => words.area())
  for at, area in areas {
    expect printable.holds(area) and not areas[..at].any(other => other.overlaps(area))
  }
}

fn check_bars(offcut: Paper, joint: Model) {
  (length, name) = if joint.is_metric { (100.0, " 100 mm ") } else { (101.6, " 4 in ") }
  for runs_up in [false, true] {
    (across, up) = if runs_up { (0.0, length) } else { (length, 0.0) }
    bar = offcut.paths.first_where(path => {
      Spot { x, y } = path.spots[0]
      path.joins(x, y, x + across, y + up)
    }) else panic("a bar is missing")

    expect offcut.words.any(words => {
      words.text.contains(name) and bar.area().grown(6.0).holds(words.area())
    })
  }
}
