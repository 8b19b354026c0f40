// Runs the view with no terminal, for the tests that type keys and read the screen.
import io
import extra/term_ui as ui
import extra/tui
import /src/bench { Template }
import /src/model { Model }
import /src/state { State }
import /src/view

pub const right = "\x1b[C"
pub const left = "\x1b[D"
pub const up = "\x1b[A"
pub const down = "\x1b[B"

// A window that has room for everything, with 72 marks and the longest numbers.
pub const large = (120, 90)

// One run of the program, from its start.
pub data Window { state: State, session: ui.Session }

// Opens a window of this size, and types these keys in it.
pub fn Window.new(keys: Str, size: (Int, Int) = (80, 24)) -> Window {
  var window = Window { state: State {}, session: ui.Session.new(size) }
  _ = window.press(keys)
  window
}

pub fn Window.frame(edit self) -> tui.Frame {
  @session.render((edit provider) => with ui.View = edit provider { view.show(edit @state) })
}

// Returns the screen after these keys.
pub fn Window.press(edit self, keys: Str) -> Text {
  @session.send_keys(keys)
  @frame().text()
}

// Returns the screen at its new size.
pub fn Window.resize(edit self, size: (Int, Int)) -> Text {
  @session.resize(size)
  @frame().text()
}

pub fn screen_after(keys: Str, size: (Int, Int) = (80, 24)) -> Text {
  var window = Window { state: State {}, session: ui.Session.new(size) }
  window.press(keys)
}

// Returns the keys that set up this joint from the start, and select this mark.
pub fn keys_for(joint: Model, mark: Size) -> Text {
  var keys = "4{joint.angle}/100\r"
  for (digit, size) in [(1, joint.main), (2, joint.branch), (3, joint.wall)] {
    keys += "{digit}{size / 1_000_000}.{(size % 1_000_000).zero_pad(6)}mm\r"
  }

  if not joint.fits_inside { keys += "e" }
  if joint.setback > 0 {
    keys += if joint.setback == 25_000_000 { "uru" } else { "r" }
  }

  if joint.is_metric { keys += "u" }
  keys + "nn" + "N".repeat(model.counts.count(count => count < joint.count)) + right.repeat(mark)
}

pub const equal_pipes_keys = keys_for(model.equal_pipes, 0)

pub const line_warning = "The grind at mark 0 takes off the line. Draw a second line further back."

// Returns whether the screen has these words, however they're spaced or wrapped.
pub fn says(screen: Str, words: Str) -> Bool { screen.words().list().join(" ").contains(words) }

pub fn squeezed(text: Str) -> Text { text.words().list().join("") }

// Whether the screen has anything to cut by: the curve, the table or a Line to cut.
pub fn gives_the_cut(screen: Str) -> Bool {
  ["●", "┴", "Tocut", "Linetocut"].any(part => squeezed(screen).contains(part))
}

pub fn saved_template(number: Int) -> Template { Template(io.read_text("./saddle-{number}.pdf")) }
