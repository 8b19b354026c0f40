// What each key does. An open prompt takes its own keys, in prompt_line.stet.
import extra/term_ui as ui
import extra/tui
import ./app { App }
import ./field { Field }
import ./state { Prompt, State }

// The small letter makes a value smaller, the capital makes it larger, and the digit asks for it.
pub table keys_of(field: Field) -> (Char, Char, Char) {
  :main   => ('m', 'M', '1')
  :branch => ('b', 'B', '2')
  :wall   => ('w', 'W', '3')
  :angle  => ('a', 'A', '4')
}

pub fn handle(edit state: State) {
  ui.intercept_keys(event => {
    if event is :key(_, _) { state.notice = none }
    ends_split_arrow(edit state, event)
  })

  if state.shows_help {
    handle_in_help(edit state)
  } else if state.prompt is none {
    handle_on_joint_screen(edit state)
  }
}

// An arrow key is sent as Esc, then [ or O, and then A, B, C or D. If the connection stalls, those
// arrive as keys of their own, and the last has to be dropped or it could nudge a value. The
// modifiers don't matter, since Esc and [ together read as Alt-[.
fn ends_split_arrow(edit state: State, event: tui.Event) -> Bool {
  was_in_arrow = replace(edit state.may_be_in_arrow, event is :key(:char('[' | 'O'), _))
  was_in_arrow and event is :key(:char('A'..='D'), _)
}

fn handle_in_help(edit state: State) {
  if ui.is_pressed(:char('?')) or ui.is_pressed(:escape) { state.shows_help = false }
  if ui.is_pressed(:char('q')) { ui.quit() }
}

fn handle_on_joint_screen(edit state: State) {
  for field in Field.all {
    (smaller, larger, typed) = keys_of(field)
    if ui.is_pressed(:char(typed)) { state.prompt = Prompt { field } }
    if ui.is_pressed(:char(smaller)) { state.act(:nudge(field, :down)) }
    if ui.is_pressed(:char(larger)) { state.act(:nudge(field, :up)) }
  }

  if ui.is_pressed(:left) or ui.is_pressed(:up) { state.act(:step_mark(:down)) }
  if ui.is_pressed(:right) or ui.is_pressed(:down) { state.act(:step_mark(:up)) }
  if ui.is_pressed(:char('n')) { state.act(:change_mark_count(:down)) }
  if ui.is_pressed(:char('N')) { state.act(:change_mark_count(:up)) }
  if ui.is_pressed(:char('f')) { state.act(:switch_step) }
  if ui.is_pressed(:char('e')) { state.act(:switch_edge) }
  if ui.is_pressed(:char('r')) { state.act(:switch_setback) }
  if ui.is_pressed(:char('u')) { state.act(:switch_unit) }
  if ui.is_pressed(:char('t')) { state.shows_table = not state.shows_table }
  if ui.is_pressed(:char('?')) { state.shows_help = true }
  if ui.is_pressed(:char('s')) { state.save(:sheet) }
  if ui.is_pressed(:char('p')) { state.save(:template) }
  if ui.is_pressed(:char('q')) { ui.quit() }
}

// Returns each key with a word or two for what it does, for the foot of the screen.
pub fn hints(app: App) -> List<(Text, Text)> {
  [
    ("←→", "mark"),
    ("mbwa", "smaller"),
    ("MBWA", "larger"),
    ("f", if app.has_fine_steps { "coarse steps" } else { "fine steps" }),
    ("1-4", "type a value"),
    ("e", "edge"),
    ("u", "units"),
    ("n/N", "mark count"),
    ("r", "setback"),
    ("t", "table"),
    ("s", "save"),
    ("p", "template"),
    ("?", "help"),
    ("q", "quit"),
  ]
}

pub fn fewest_hints() -> List<(Text, Text)> { [("?", "help"), ("q", "quit")] }
