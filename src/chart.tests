import ./joint { Dimensions, Joint }
import ./units { degree, inch }

fn picture(angle: Int, selected: Size, size: (Int, Int)) -> Text {
  dimensions = Dimensions {
    main: 2 * inch,
    branch: 2 * inch,
    wall: inch / 8,
    angle: angle * degree,
  }

  cut = Cut { joint: Joint(dimensions) catch _ { panic("it can be made") }, edge: :outside }
  var frame = Frame.new(size)
  draw(edit frame, cut, marks.measure(cut, 8), selected, :inches)
  frame.text()
}

fn is_braille(char: Char) -> Bool { char is '⠁'..='⣿' }

test "the curve crosses every column, whatever the size" {
  (columns, rows) = each((15, 3), (41, 9), (80, 17), (300, 90))
  lines = picture(each(5, 45, 90), 3, (columns, rows)).lines().map(line => line.char_list())
  for column in 7..columns {
    expect lines.any(line => line.get(column) is some(char) and (is_braille(char) or char == '●'))
  }
}

test "the selected mark is in the middle, on the curve" {
  expect picture(90, 2, (38, 8)).trim_end() == """
    1.000 ⣤               ●
          │⢣             ⡜│⢣             ⡜
          │ ⢣           ⡜ │ ⢣           ⡜
          │  ⢣         ⡜  │  ⢣         ⡜
          │   ⠣⡀     ⢀⠜   │   ⠣⡀     ⢀⠜
          │   │⠑⢄⣀⣀⣀⡠⠊│   │   │⠑⢄⣀⣀⣀⡠⠊│
     line ┴───┴───┴───┴───┴───┴───┴───┴───
     mark 6   7   0   1   2   3   4   5
    """
}

test "a frame that's too small is left blank" {
  expect picture(45, 0, each((0, 0), (13, 20), (80, 2))).is_blank()
}
