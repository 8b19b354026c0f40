import ./printout

test "an inch is 72 points, and a reader is asked not to scale the pages" {
  stroke = Stroke { points: [Point { x: 0.0, y: 25.4 }, Point { x: 50.8, y: 0.0 }], width: 0.254 }
  file = document(279.4, 215.9, [Page { strokes: [stroke] }])
  expect file.contains("/MediaBox [0 0 792.00000 612.00000]")
  expect file.contains("0.72000 w 0.00 G\n0.00000 72.00000 m\n144.00000 0.00000 l\nS")
  expect file.contains("/PrintScaling /None")
}

test "every page reads back in order, with its own lines" (count: u8) {
  pages = List.filled_by(count, at => {
    points: List<Point> = [Point { x: 1.0, y: 2.0 }, Point { x: F64(at), y: 3.25 }]
    Page { strokes: List.filled(at % 3, Stroke { points, width: 0.5, gray: 0.25 }) }
  })

  papers = printout.read(document(297.0, 210.0, pages))
  expect papers.size == count
  for at, paper in papers {
    expect paper.width.to_fixed(4) == "297.0000" and paper.paths.size == at % 3
    for path in paper.paths {
      read = [path.spots[1].x, path.spots[1].y, path.width, path.gray].map(it => it.to_fixed(4))
      expect read.join(" ") == "{at}.0000 3.2500 0.5000 0.2500"
    }
  }
}

test "text reads back as it was given" {
  text = each("", "  two  spaces", "Angle 60°", "(1 3/8))", `a\b\`)
  (is_bold, runs_up) = (each(false, true), each(false, true))
  label = Label { text, at: Point { x: 20.0, y: 30.0 }, size: 4.0, is_bold, runs_up }
  words = printout.read(document(297.0, 210.0, [Page { labels: [label] }]))[0].words[0]
  expect words.text == text and words.runs_up == runs_up
  expect words.font == if is_bold { "Courier-Bold" } else { "Courier" }
  expect [words.at.x, words.at.y, words.size].map(it => it.to_fixed(3)).join(" ")
    == "20.000 30.000 4.000"
}
