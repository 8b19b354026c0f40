// Types into the built program, PROGRAM, on a terminal of its own, and checks what it draws and
// saves.
import exec
import io
import net
import settings
import tasks
import extra/tui

// Plays the program's output on `screen`, which is a terminal emulator, until that shows `text`.
fn wait_for(terminal: net.Conn, edit screen: tui.Pane, text: Str) {
  while not screen.frame(0).text().contains(text) {
    output = tasks.limit_waits(10s, () => terminal.next()) catch _ { none }
    _ = screen.push(output else panic("it didn't show {text}, but {screen.frame(0).text()}"))
  }
}

fn main() {
  program = settings.program("PROGRAM") else panic("PROGRAM isn't set")
  options = exec.Start {
    input: :terminal,
    output: :terminal,
    rows: 24,
    columns: 80,
    input_permit: exec.any_input(),
  }

  :started(child) = exec.start(program, options) else panic("it didn't start")
  terminal = Exec.stream(child, :input) else panic("it has no terminal")
  var screen = tui.Pane.new(80, 24, 0)
  wait_for(terminal, edit screen, "Main OD 4.5 in")
  terminal.add("M".bytes)
  wait_for(terminal, edit screen, "Main OD 4.625 in")

  // The largest pipes, at the shallowest angle and with the most marks.
  terminal.add("ue1100000\r2100000\r40.01\rNNNNs".bytes)
  wait_for(terminal, edit screen, "Saved the table as saddle-1.txt.")
  wait_for(terminal, edit screen, "A flat bevel would hold the branch 895868.2 mm off the main.")
  rows = io.read_text("saddle-1.txt").lines().map(line => line.words().list().join(" "))

  // For equal pipes, the far side is the diameter over the angle's tangent from the line.
  if not rows.has("36 180 157079.6 572957789.3 22411.8 0.0") { panic("mark 36 is wrong in {rows}") }

  terminal.add("rs".bytes)
  wait_for(terminal, edit screen, "Saved the table as saddle-2.txt.")
  wait_for(terminal, edit screen, "Line set back 25 mm")
  if not io.read_text("saddle-2.txt").contains(" 572957814.3 ") { panic("mark 36 didn't grow") }

  // With the inside edge fitted the grind reaches the line. An arrow that stalls changes nothing.
  terminal.add("e\x1b".bytes)
  wait_for(terminal, edit screen, "The grind at mark 0 takes off the line.")
  _ = tasks.sleep(300ms)
  terminal.add("[Ae".bytes)
  wait_for(terminal, edit screen, "A flat bevel would hold the branch 895868.2 mm off the main.")

  // That's far too large for a template. The next joint's has the most pieces that one can, with
  // the line at the throat or set back.
  terminal.add("rp".bytes)
  wait_for(terminal, edit screen, "Not saved: the template would take ")
  terminal.add("ue162\r262\r3.5\r490\rp".bytes)
  wait_for(terminal, edit screen, "Saved the template as saddle-1.pdf. Print it at 100%.")
  template = io.read_text("saddle-1.pdf")
  if not template.contains("(Row 5 of 5, column 20 of 20)") { panic("the last piece is missing") }
  if not template.ends_with("%%EOF\n") { panic("the template isn't whole") }
  terminal.add("rp".bytes)
  wait_for(terminal, edit screen, "Saved the template as saddle-2.pdf. Print it at 100%.")

  // It's on each piece's page, and in the table.
  notes = io.read_text("saddle-2.pdf").count("(Line set back 1 in)")
  if notes != 101 { panic("the setback is given {notes} times") }
  terminal.add("q".bytes)

  // Read to the end, since it can't end while the terminal's buffer is full.
  while tasks.limit_waits(10s, () => terminal.next()) is not none {}
  if not exec.wait_for_end(child) is :exited(0) { panic("it didn't end cleanly") }
}
