import random
import ./from_model { cut_for }
import ./model { Model }
import ./units { degree, inch }

fn picture(angle: Int, selected: Size, size: (Int, Int), setback: Setback = 0) -> Text {
  pipes = Model { main: 2 * inch, branch: 2 * inch, wall: inch / 8, fits_inside: false }
  cut = cut_for(Model { ..pipes, angle: angle * degree, setback })
  var frame = Frame.new(size)
  draw(edit frame, cut, marks.measure(cut, 8), selected, :inches)
  frame.text()
}

fn is_braille(char: Char) -> Bool { char is '⠁'..='⣿' }

test "the curve crosses every column, whatever the size" {
  (columns, rows) = each((15, 3), (41, 9), (80, 17), (300, 90))
  lines = picture(each(5, 45, 90), 3, (columns, rows)).lines().map(line => line.char_list())
  for column in 7..columns {
    expect lines.any(line => line.get(column) is some(char) and (is_braille(char) or char == '●'))
  }
}

test "the selected mark is in the middle, on the curve" {
  expect picture(90, 2, (38, 8)).trim_end() == """
    1.000 ⣤               ●
          │⢣             ⡜│⢣             ⡜
          │ ⢣           ⡜ │ ⢣           ⡜
          │  ⢣         ⡜  │  ⢣         ⡜
          │   ⠣⡀     ⢀⠜   │   ⠣⡀     ⢀⠜
          │   │⠑⢄⣀⣀⣀⡠⠊│   │   │⠑⢄⣀⣀⣀⡠⠊│
     line ┴───┴───┴───┴───┴───┴───┴───┴───
     mark 6   7   0   1   2   3   4   5
    """
}

test "with the line set back, the same curve stands a row clear of it" {
  expect picture(90, 2, (38, 9), inch).trim_end() == """
    2.000 ⣤               ●
          │⢣             ⡜│⢣             ⡜
          │ ⢣           ⡜ │ ⢣           ⡜
          │  ⢣         ⡜  │  ⢣         ⡜
          │   ⠣⡀     ⢀⠜   │   ⠣⡀     ⢀⠜
          │   │⠑⢄⣀⣀⣀⡠⠊│   │   │⠑⢄⣀⣀⣀⡠⠊│
          │   │   │   │   │   │   │   │
     line ┴───┴───┴───┴───┴───┴───┴───┴───
     mark 6   7   0   1   2   3   4   5
    """
}

test "the curve stands clear of a line that's set back, in any frame and for any depth of cut" {
  text = picture(each(1, 45, 90), each(0, 3), (60, each(3, 4, 5, 16, 90)), inch)
  lines = text.lines()
  line = lines.find_where(row => row.contains("─")) else panic("there's no line")
  expect lines[line - 1].replace("│", "").is_blank() and text.contains("●")
  expect lines[line - 2].char_list().any(is_braille)
}

test "a frame that's too small is left blank" {
  expect picture(45, 0, each((0, 0), (13, 20), (80, 2))).is_blank()
}

test "the curve and the marks' numbers are where the model puts them" (seed: u64) {
  var rng = random.new(seed)
  expected = model.random_joint(seed)
  (cut, count) = (cut_for(expected), expected.count)
  selected = rng.below(count)

  // A line that's set back is one row further down, and the curve has the same 28 rows above that.
  gap = Int(expected.setback > 0)
  var frame = Frame.new((24 + rng.below(100), 30 + gap))
  draw(edit frame, cut, marks.measure(cut, count), selected, :millimeters)
  lines = frame.text().lines().map(line => line.char_list())

  // The reference line gives the curve's width, and the number on the axis gives its scale.
  left = lines[28 + gap].find_where(char => char is '─' | '┴') else panic("there's no line")
  width = frame.columns - left
  axis_row = lines.find_where(line => line.first() is some('0'..='9')) else panic("there's no axis")
  shape = Model { ..expected, setback: 0 }
  (peak, greatest) = (F64(27 - axis_row), shape.greatest_depth())
  expect peak >= 20.0 or greatest < 10.0

  for column in 0..width {
    turn = F64(selected) / F64(count) + F64(column - width / 2) / F64(width)
    depths = [-0.5, 0.0, 0.5].map(side => shape.depth_at(turn + side / F64(width)))

    // The program's depths are rounded to a nanometer.
    lowest = (min(min(depths[0], depths[1]), depths[2]) - 1.0) / (greatest + 1.0) * peak
    highest = (max(max(depths[0], depths[1]), depths[2]) + 1.0) / max(greatest - 1.0, 0.0)
    for row in 0..28 + gap {
      if lines[row].get(left + column) is some(char) and (is_braille(char) or char == '●') {
        expect lowest.floor() <= F64(27 - row) <= highest * (peak + 1.0)
      }
    }

    // A number starts in its mark's column.
    numbers = lines[29 + gap]
    if numbers.get(left + column) is some('0'..='9') and numbers[left + column - 1] == ' ' {
      digits = numbers[left + column..].map(char => "{char}").join("").cut(' ').0
      away = F64(digits.to_int() else panic("it isn't a number")) / F64(count) - turn
      expect (away - away.round()).abs() * F64(width) <= 0.500_001
    }
  }
}
