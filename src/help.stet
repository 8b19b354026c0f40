// The page that ? shows.
import extra/term_ui as ui
import extra/tui { Style }
import ./app { App }
import ./field { Field }
import ./sheet
import ./styles

pub fn page(app: App) {
  ui.scroll("help", () => {
    heading("Keys")
    key("← → ↑ ↓", "step through the marks")
    key("m M", nudge_help(:main, app))
    key("b B", nudge_help(:branch, app))
    key("w W", nudge_help(:wall, app))
    key("a A", nudge_help(:angle, app))
    key("f", "switch between coarse and fine steps")
    key("1 2 3 4", "type the main OD, branch OD, wall or angle, as in 2 3/8 or 60.3mm")
    key("e", "fit the inside or the outside edge")
    key("u", "show inches or millimeters (~ marks a value that's shown rounded)")
    key("n N", "fewer or more marks")
    key("r", "set the reference line back 1 in or 25 mm, or return it to the throat")
    key("t", "hide or show the table")
    key("s", "save the table as a new text file in this folder")
    key("p", "save a full-size template, to print and wrap, as a new PDF")

    heading("At the bench")
    ui.text(sheet.instructions(app.edge))
    ui.text("The curve is stretched to fill the window, so go by the numbers.")
  })
}

fn nudge_help(field: Field, app: App) -> Text {
  step = field.write(field.step(app.unit, app.has_fine_steps), app.unit)
  "{field.label} smaller or larger, by {step}"
}

fn heading(title: Str) { ui.label(title, style: Style { bold: true }) }

fn key(keys: Str, action: Str) {
  ui.row(() => {
    ui.label(keys, style: styles.key_style, width: :fixed(9))
    ui.text(action, width: :fill)
  })
}
