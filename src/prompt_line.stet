// The line on which a value is typed.
import extra/term_ui as ui
import extra/tui { Run, display_width }
import ./room as layout { Room }
import ./state { Prompt, State }
import ./styles
import ./units { Unit }

// A prompt's input goes below its label if it would be narrower than this beside it.
const min_input_columns = 12

fn label(prompt: Prompt, unit: Unit) -> Text {
  "{prompt.field.label} ({if prompt.field is :angle { "degrees" } else { unit.symbol }}): "
}

fn fits_one_row(prompt: Prompt, unit: Unit, columns: Size) -> Bool {
  display_width(label(prompt, unit)) + min_input_columns <= columns
}

pub fn height(state: State, room: Room) -> Size {
  prompt = state.prompt else return 0
  unit = state.app.unit
  if fits_one_row(prompt, unit, room.columns) { return 1 }
  room.height_of([Run { text: label(prompt, unit) }]) + 1
}

pub fn show(edit state: State, columns: Size) {
  prompt = state.prompt else return
  if fits_one_row(prompt, state.app.unit, columns) {
    ui.row(() => label_and_input(edit state, prompt))
  } else {
    label_and_input(edit state, prompt)
  }

  if ui.is_pressed(:escape) { state.prompt = none }
}

// The input starts empty. If it held the value as it's shown, Enter alone could round the joint.
fn label_and_input(edit state: State, take prompt: Prompt) {
  ui.text(label(prompt, state.app.unit), style: styles.key_style)
  is_entered = ui.text_input("value", edit prompt.text, placeholder: "Enter sets it, Esc cancels")
  state.prompt = prompt
  if is_entered { state.submit(prompt) }
}
