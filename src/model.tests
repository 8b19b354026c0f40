// A slow model of what a welder should read, and checks of printed text against it. It finds the
// cut by sliding points along the branch until they touch the main. It calls none of the program's
// code and uses none of its constants, so that one slip can't change both.
import math { pi }
import random

// Sizes are in nanometers, and the angle is in hundredths of a degree.
pub data Model {
  main: Int = 114_300_000,
  branch: Int = 60_325_000,
  wall: Int = 3_911_600,
  angle: Int = 6000,
  fits_inside: Bool = true,
  setback: Int = 0,
  is_metric: Bool = false,
  count: Int = 16,
}

pub const counts = [8, 12, 16, 24, 36, 48, 72]
pub const setbacks = [0, 25_400_000, 25_000_000]
const largest = 100_000_000_000

// Returns a joint that can be made, on a main from 2 mm to 100 m. Equal diameters, right angles and
// the shallowest angles are common.
pub fn random_joint(seed: u64) -> Model {
  var rng = random.new(seed)
  main = (2e6 * 50_000.0.pow(rng.float())).to_int_clamped(0, largest)
  branch = match rng.below(6) {
    0 => main
    1 => main - rng.below(1000)
    else => main - rng.below(main * 9 / 10)
  }

  Model {
    main,
    branch,
    wall: 1 + rng.below(branch / 2 - 1),
    angle: if rng.below(4) == 0 { [1, 9000, 17_999][rng.below(3)] } else { 1 + rng.below(17_999) },
    fits_inside: rng.below(2) == 0,
    is_metric: rng.below(2) == 0,
    count: counts[rng.below(counts.size)],
    setback: setbacks[rng.below(setbacks.size)],
  }
}

// Returns a joint that's likely to need one warning or both: equal pipes with a thick wall.
pub fn random_awkward_joint(seed: u64) -> Model {
  var rng = random.new(seed)
  size = 50_000_000 + rng.below(250_000_000)
  Model {
    ..random_joint(seed),
    main: size,
    branch: size,
    wall: size / 20 + rng.below(size / 4),
    angle: 1500 + rng.below(15_000),
  }
}

// Two 4 in Schedule 40 pipes at a right angle, which are 4.5 in across with a wall of 0.237 in.
// With the outside edge fitted, they need the Hollow warning.
pub const equal_pipes = Model {
  branch: 114_300_000,
  wall: 6_019_800,
  angle: 9000,
  fits_inside: false,
}

pub const thin_equal_pipes = Model { ..equal_pipes, wall: 3_911_600 }  // 0.154 in

// A joint that needs both warnings, with any number of marks.
pub const twice_warned = Model {
  main: 168_275_000,
  branch: 168_275_000,
  wall: 38_100_000,
  angle: 4500,
  setback: 25_400_000,
}

// Joints at the limits of every value, and a common one whose longest point is at its sides.
pub const odd_joints: List<Model> = [
  Model { ..equal_pipes, fits_inside: true },
  Model { main: 3, branch: 3, wall: 1, angle: 1 },
  Model { main: largest, branch: 3, wall: 1, angle: 17_999 },
  Model { main: largest, branch: largest, wall: 1, angle: 1, count: 72 },
  Model { main: largest, branch: largest, wall: largest / 2 - 1, angle: 17_999, count: 8 },
]

// Returns a joint whose template has 100 pieces or fewer. Some are nearly flat and some very steep.
pub fn random_printable_joint(seed: u64) -> Model {
  var rng = random.new(seed)
  loop {
    joint = random_joint(u64(rng.below(1_000_000_000)))
    (rows, columns) = joint.grid()
    if rows * columns <= 100 { return joint }
  }
}

// The smallest, the flattest, the longest and the tallest templates, and one whose cut very nearly
// has corners.
pub const odd_printable_joints: List<Model> = [
  Model { main: 3, branch: 3, wall: 1, angle: 1 },
  Model { main: largest, branch: 300_000, wall: 1, angle: 9000 },
  Model { main: largest, branch: 3_900_000_000, wall: 1, angle: 9000, count: 72 },
  Model { main: 2_160_000, branch: 2_160_000, wall: 1, angle: 17_999, count: 72 },
  Model { main: 400_001_000, branch: 400_000_000, wall: 1, angle: 2000, count: 8 },
]

// A place in the wall is a share of the way across it, from the fitted edge to the other one.
const fitted = 0.0
const other = 1.0

// Returns how far along the branch a place in the wall touches the main, from where the center
// lines cross.
fn Model.contact(self, across: F64, turn: F64) -> F64 {
  main = F64(@main) / 2.0
  radius = F64(@branch) / 2.0 - F64(@wall) * if @fits_inside { 1.0 - across } else { across }
  angle = F64(min(@angle, 18_000 - @angle)) * pi / 18_000.0
  toward_throat = radius * (2.0 * pi * turn).cos()

  // A point that's y to the side of the main's center line and z above it is clear of the main if
  // z² ≥ main² - y². Here y² is radius² - toward_throat², which keeps its digits at the sides.
  least_z_squared = (main - radius) * (main + radius) + toward_throat * toward_throat
  rise = angle.sin()
  start = -toward_throat * angle.cos()
  var blocked = -1e15, clear = 1e15
  for _ in 0..60 {
    along = (blocked + clear) / 2.0
    z = start + along * rise
    if z > 0.0 and z * z >= least_z_squared { clear = along } else { blocked = along }
  }

  clear
}

pub fn Model.line_to_center(self) -> F64 { @contact(fitted, 0.0) + F64(@setback) }
pub fn Model.circumference(self) -> F64 { pi * F64(@branch) }
pub fn Model.around(self, mark: Int) -> F64 { @circumference() * @turn(mark) }
pub fn Model.depth(self, mark: Int) -> F64 { @depth_at(@turn(mark)) }

pub fn Model.grind(self, mark: Int) -> F64 {
  max(@contact(other, @turn(mark)) - @contact(fitted, @turn(mark)), 0.0)
}

pub fn Model.hollow(self, mark: Int) -> F64 { @left_on(mark, @grind(mark)) }

// Returns the most by which any place in the wall is too long to clear the main, once it's beveled
// flat by `grind`. It searches across the wall, again and again around the worst place so far.
fn Model.left_on(self, mark: Int, grind: F64) -> F64 {
  turn = @turn(mark)
  var worst = 0.5, step = 0.5 / 2.0
  for _ in 0..30 {
    places = List.filled_by(5, at => worst + F64(at - 2) * step)
    worst = places
        .filter(across => fitted <= across <= other)
        .max_by(across => @contact(across, turn) - across * grind)
      else panic("there's a middle one")
    step /= 2.0
  }

  @contact(worst, turn) - worst * grind - @contact(fitted, turn)
}

fn Model.turn(self, mark: Int) -> F64 { F64(mark) / F64(@count) }
pub fn Model.depth_at(self, turn: F64) -> F64 { @line_to_center() - @contact(fitted, turn) }

// Searches half of the cut for its longest point, again and again around the best so far.
pub fn Model.greatest_depth(self) -> F64 {
  var best = 0.25, step = 0.25 / 4.0
  for _ in 0..26 {
    turns = List.filled_by(9, at => best + F64(at - 4) * step)
    best = turns.min_by(turn => @contact(fitted, turn)) else panic("there are nine")
    step /= 4.0
  }

  @depth_at(best)
}

// The template's width and height, in millimeters.
pub fn Model.strip(self) -> (F64, F64) { (@circumference() / 1e6, 25.0 + @greatest_depth() / 1e6) }

// Returns the template's rows and columns. A strip that's over by less than a nanometer isn't over.
pub fn Model.grid(self) -> (Int, Int) {
  (width, height) = @strip()
  [rows, columns] = [(height - 5e-7) / 150.0, (width - 5e-7) / 250.0].map(parts => {
    parts.ceil().to_int() else panic("it's finite")
  }) else panic("there are two")

  (rows, columns)
}

// Checks the lines of a template's cut, once its pieces are joined. A point is in millimeters,
// around from mark 0 and along from the back of the band. The lines have to run end to end, once
// around, and stay within 0.1 mm of the cut, measured along the branch.
pub fn Model.check_cut(self, lines: [List<(F64, F64)>]) {
  (width, _) = @strip()
  throat = 25.0 + F64(@setback) / 1e6
  var last = (0.0, throat)
  for line in lines.sorted_by(line => line[0].0 + line[line.size - 1].0) {
    expect (line[0].0 - last.0).hypot(line[0].1 - last.1) < 0.001
    last = line[0]
    for (x, y) in line[1..] {
      expect x >= last.0
      for share in [0.3, 0.7, 1.0] {
        depth = @depth_at((last.0 + share * (x - last.0)) / width) / 1e6
        expect (last.1 + share * (y - last.1) - 25.0 - depth).abs() <= 0.1
      }

      last = (x, y)
    }
  }

  expect (last.0 - width).hypot(last.1 - throat) < 0.001
}

pub fn Model.heading(self) -> Str {
  if @fits_inside { "INSIDE edge fitted" } else { "OUTSIDE edge fitted" }
}

pub fn Model.other_edge(self) -> Str {
  if @fits_inside { "outside" } else { "inside" }
}

// Reading what was printed

// The program rounds a length to a nanometer first, and both it and the model use floats.
const slack = 2.0

// Takes text a word at a time, however it's spaced or wrapped.
pub type Reader { words: List<Text>, at: Size = 0 }

pub fn Reader.new(text: Str) -> Reader { Reader { words: text.words().map(word => copy word) } }

// Starts to read after the first `label` in `text`.
pub fn after(text: Str, label: Str) -> Reader {
  (_, rest) = text.words().list().join(" ").cut_text(label)
  Reader(rest else panic("there's no {label} in {text}"))
}

pub fn Reader.next(edit self) -> Text {
  @at += 1
  @words[@at - 1]
}

pub fn Reader.skip(edit self, words: Str) {
  for word in words.words() { expect @next() == word }
}

fn number(text: Str) -> F64 { text.to_float() else panic("{text} isn't a number") }

fn Model.step(self) -> F64 {
  if @is_metric { 100_000.0 } else { 25_400.0 }
}

fn Model.symbol(self) -> Str {
  if @is_metric { "mm" } else { "in" }
}

// Returns the nanometers that a measurement stands for.
fn Model.read(self, word: Str) -> F64 {
  (whole, part) = word.cut('.')
  expect part?.size == if @is_metric { 1 } else { 3 }
  number("{whole}{part else ""}") * @step()
}

// Checks a number such as "1.399".
pub fn Model.check_decimal(self, word: Str, exact: F64) {
  expect (@read(word) - exact).abs() <= @step() / 2.0 + slack
}

// Checks inches such as "1 13/32", "5/8" or "2".
pub fn check_tape(text: Str, exact: F64) {
  inches = text.words().list().sum(word => match word.cut('/') {
    (above, some(below)) => number(above) / number(below)
    (whole, none) => number(whole)
  })

  expect (inches * 32.0).round() == inches * 32.0
  expect (inches * 25.4e6 - exact).abs() <= 25.4e6 / 64.0 + slack
}

// Checks a length such as "1.399 in (1 13/32)" or "35.5 mm".
pub fn Model.check_reading(self, edit reader: Reader, exact: F64) {
  @check_decimal(reader.next(), exact)
  reader.skip(@symbol())
  if @is_metric { return }

  var tape = reader.next()
  if not tape.ends_with(")") { tape += " {reader.next()}" }
  expect tape.starts_with("(") and tape.ends_with(")")
  check_tape(tape.trim_chars(ascii_set("()")), exact)
}

// Checks the circumference, and that the pipe's end leaves room for the whole cut and no more.
pub fn Model.check_overall_lengths(self, edit reader: Reader) {
  @check_reading(edit reader, @circumference())
  reader.skip("Line to pipe end at least")
  expect -slack <= @read(reader.next()) - @greatest_depth() < @step() + slack
  reader.skip(@symbol())
}

pub fn is_warning(line: Str) -> Bool { line.starts_with("A flat") or line.starts_with("The grind") }

// Checks that `text` has every warning that's due, and no other.
pub fn Model.check_warnings(self, text: Str) {
  @check_hollow_warning(text)
  @check_line_warning(text)
}

// The line is drawn on the outside, which is the edge that's ground when the inside is fitted.
fn Model.check_line_warning(self, text: Str) {
  is_at_risk = @setback > 0 and @fits_inside
  if not text.contains("The grind") {
    // With no warning, the line has to survive the grinder all the way around.
    for mark in 0..@count { expect not is_at_risk or @grind(mark) < @depth(mark) + slack }
    return
  }

  expect is_at_risk and @grind(0) >= F64(@setback) - slack
  var reader = after(text, "The grind")
  reader.skip("at mark 0 takes off the line. Draw a second line further back.")
}

// Checks that `text` warns of the largest Hollow if that's 1/32 in or more, and otherwise doesn't.
fn Model.check_hollow_warning(self, text: Str) {
  deepest = List.filled_by(@count, mark => @hollow(mark)).max() else panic("there are marks")
  if not text.contains("A flat bevel") {
    expect deepest < 25.4e6 / 32.0 + slack
    return
  }

  expect deepest >= 25.4e6 / 32.0 - slack
  var reader = after(text, "A flat bevel would hold the branch")
  @check_decimal(reader.next(), deepest)
  reader.skip("{@symbol()} off the main. Hollow the wall.")
}

// Checks the four values that were set, and any setback, wherever they are in `text`.
pub fn Model.check_values(self, text: Str) {
  var sizes: List<(Text, Int)> = [("Main OD", @main), ("Branch OD", @branch), ("Wall", @wall)]
  expect text.contains("Line set back") == (@setback > 0)
  if @setback > 0 { sizes.push(("Line set back", @setback)) }

  size = if @is_metric { 1e6 } else { 25.4e6 }
  for (label, exact) in sizes {
    var reader = after(text, label)
    word = reader.next()
    error = (number(word.trim_prefix("~")) * size).round() - F64(exact)
    expect error.abs() <= size / 20_000.0 and word.starts_with("~") == (error != 0.0)
    reader.skip(@symbol())
  }

  var reader = after(text, "Angle")
  expect reader.next() == "{F64(@angle) / 100.0}°"
}

pub fn Model.degrees(self, mark: Int) -> Text { "{360.0 * F64(mark) / F64(@count)}" }

// Returns the headings of a saved table, and then the cells of each mark.
fn Model.table_of(self, sheet: Str) -> List<List<Text>> {
  // Cells are two spaces or more apart, since a fraction has one space inside it.
  sheet.lines().last_items(@count + 1).map(line => {
    line.split_text("  ").filter_map(cell => if cell.is_blank() { none } else { copy cell.trim() })
  })
}

// Takes off what a saved table says to at each mark. That has to be all that would hold the fitted
// edge off the main, and no more, to within the rounding of the two numbers.
pub fn Model.check_seats(self, sheet: Str) {
  lines = @table_of(sheet)
  for mark, cells in lines[1..] {
    taken = Map.of(List.filled_by(cells.size, at => at), at => (lines[0][at], cells[at]))
    left_on = @left_on(mark, @read(taken["Grind"]))
    expect (left_on - @read(taken["Hollow"])).abs() <= @step() + slack
  }
}

// Checks every number in a saved table.
pub fn Model.check_sheet(self, sheet: Str) {
  expect sheet.starts_with("Pipe saddle template: {@heading()}\n")
  expect sheet.contains("grind the {@other_edge()} edge back")
  expect sheet.contains("so that the {if @fits_inside { "inside" } else { "outside" }} edge meets")
  expect sheet.contains(
    if @is_metric { "millimeters, to the nearest 0.1.\n" } else { "inches, to the nearest 0.001," }
  )
  @check_values(sheet)
  @check_warnings(sheet)

  var reader = after(sheet, "° Circumference")
  @check_overall_lengths(edit reader)
  reader.skip("Line to center")
  @check_reading(edit reader, @line_to_center())

  lines = @table_of(sheet)
  expect lines[0].filter(cell => cell != "(tape)").join(", ")
    == "Mark, Degrees, Around, Line to cut, Grind, Hollow"

  width = if @is_metric { 1 } else { 2 }
  for mark, cells in lines[1..] {
    expect cells.size == 3 + 3 * width and cells[0] == "{mark}" and cells[1] == @degrees(mark)
    for column, exact in [@around(mark), @depth(mark), @grind(mark)] {
      @check_decimal(cells[2 + column * width], exact)
      if not @is_metric { check_tape(cells[3 + column * width], exact) }
    }

    @check_decimal(cells[2 + 3 * width], @hollow(mark))
  }
}

test "the model agrees with a joint that was worked out by hand" {
  // For equal pipes at a right angle, the inside edge's sides are R - √(R² - r²) from the line.
  model = Model { ..equal_pipes, fits_inside: true }
  expect (model.greatest_depth() / 25.4e6 - 1.244_847_773).abs() < 1e-7
  expect (model.depth(4) - model.greatest_depth()).abs() < 1.0 and model.depth(8).abs() < 1.0
}
