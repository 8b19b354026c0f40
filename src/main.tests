// These tests run the real main on a fake terminal. Time is simulated, so waiting takes no time.
import sockets { FakeSignals }
import system { FakeDisk, FakeEnv, FakeLog, FakeStdin, FakeStdout }
import unix { FakeTerminal }

with Env = FakeEnv.new(),
  Fs, Disk, FileInfo, FileControl = FakeDisk.new(),
  Log = FakeLog.new(),
  Signals = FakeSignals.new(),
  Stdin = FakeStdin { input: [], stays_open: true },
  Stdout, Console = FakeStdout.new(),
  Terminal = FakeTerminal.new()

test "q quits, and the terminal is put back" {
  // If the q were lost, the program would rightly keep running.
  run_as_written()
  Stdin.after(1s, "M")
  Stdin.after(2s, "q")
  expect main() == 0 and Terminal.mode is :normal
  expect Stdout.out.contains("4.625 in")
}

test "Ctrl-C isn't a success" {
  run_as_written()
  Stdin.after(1s, "\x03")
  expect main() == 130
}

test "the terminal is put back after SIGTERM" {
  run_as_written()  // If the signal were lost, the program would rightly keep running.
  Signals.after(1s, :term)
  _ = main()
  expect Terminal.mode is :normal and Signals.exit_signal == :term
}

test "the program says so if there's no terminal" {
  Terminal.attached = false
  expect main() == 1 and Log.lines.any(line => line.contains("can't use the terminal"))
}

test "a table that's saved after a resize is the same as one from before" {
  run_as_written()
  Stdin.after(1s, "Ms")
  Terminal.after(2s, 33, 9)
  Signals.after(2s, :winch)
  Stdin.after(3s, "sq")
  expect main() == 0 and Fs.files["saddle-2.txt"] == Fs.files["saddle-1.txt"]
  expect Fs.files["saddle-1.txt"].contains("4.625 in")
}

// Runs the program on these bursts of input, with a pause before each, and returns the four values
// that it then saves.
fn values_after(bursts: [Str], pause: Duration = 300ms) -> Text {
  run_as_written()
  for at, burst in bursts { Stdin.after(pause * (at + 1), burst) }

  // Ctrl-C ends it even if a prompt was left open.
  Stdin.after(pause * bursts.size + 2s, "s\x03")
  expect main() == 130
  io.read_text("saddle-1.txt").lines()[2..6].map(line => line[18..]).join(", ")
}

const first_values = "4.5 in, 2.375 in, 0.154 in, 60°"

test "an arrow key that stalls after its Esc doesn't change the joint" {
  expect values_after([each("", "1"), "\x1b", each("[B", "[A", "OA", "OB")]) == first_values
}

test "Esc cancels a prompt or leaves the help at once, and a B after it is a nudge" {
  expect values_after([each("1", "?"), "\x1b", "B"], each(60ms, 300ms))
    == "4.5 in, 2.5 in, 0.154 in, 60°"
}

test "no arrow key changes the joint, wherever and however long it stalls" {
  (middle, last) = (each("[", "O"), each("A", "B", "C", "D"))
  arrow = each("\x1b|{middle}{last}", "\x1b{middle}|{last}", "\x1b|{middle}|{last}")

  // It's pressed twice, on the main screen, at a prompt or in the help, and then Esc leaves that.
  keys = "{each("", "23", "?")}|{arrow}|{arrow}|\x1b"
  expect values_after(keys.split('|').list(), each(20ms, 60ms, 5s)) == first_values
}
