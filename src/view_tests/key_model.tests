// A model of the keys, and a test that compares the screen with it.
import random
import system { FakeDisk }
import /src/model { Model }
import ./screen_checks { check_screen }
import ./window { Window, down, keys_for, large, left, right, says, up }

with Fs, Disk, FileInfo, FileControl = FakeDisk.new()

// What the keys so far should have set, by README.md and NOTES.md.
data Expected { joint: Model, is_fine: Bool = false, shows_table: Bool = true, selected: Size = 0 }

fn Expected.press(edit self, key: Str) {
  match key {
    "m" | "M" => @joint.main = @nudged_size(@joint.main, key, (0.125, 0.005), (5.0, 0.1))
    "b" | "B" => @joint.branch = @nudged_size(@joint.branch, key, (0.125, 0.005), (5.0, 0.1))
    "w" | "W" => @joint.wall = @nudged_size(@joint.wall, key, (0.01, 0.001), (0.5, 0.05))
    "a" | "A" => @joint.angle = nudged(@joint.angle, key, if @is_fine { 50 } else { 500 }, 18_000)
    "f" => @is_fine = not @is_fine
    "t" => @shows_table = not @shows_table
    "e" => @joint.fits_inside = not @joint.fits_inside
    "r" => {
      round_amount = if @joint.is_metric { 25_000_000 } else { 25_400_000 }
      @joint.setback = if @joint.setback > 0 { 0 } else { round_amount }
    }
    "u" => @joint.is_metric = not @joint.is_metric
    "n" | "N" => {
      at = model.counts.find(@joint.count) else panic("it's one of them")
      count = model.counts.get(if key == "N" { at + 1 } else { at - 1 }) else return
      nearest = (F64(@selected * count) / F64(@joint.count)).round().to_int_clamped(0, count)
      (@selected, @joint.count) = (nearest % count, count)
    }
    else => {
      if key == right or key == down { @selected = (@selected + 1) % @joint.count }
      if key == left or key == up { @selected = (@selected + @joint.count - 1) % @joint.count }
    }
  }
}

// Each pair is a coarse step and a fine one.
fn Expected.nudged_size(self, size: Int, key: Str, inches: (F64, F64), mm: (F64, F64)) -> Int {
  ((coarse, fine), scale) = if @joint.is_metric { (mm, 1e6) } else { (inches, 25.4e6) }
  step = (scale * if @is_fine { fine } else { coarse }).round().to_int() else panic("it's small")
  nudged(size, key, step, 100_000_000_000)
}

fn nudged(value: Int, key: Str, step: Int, limit: Int) -> Int {
  moved = if key == key.upper_ascii() { value + step } else { value - step }
  if 0 <= moved <= limit { moved } else { value }
}

// The last five have to change nothing.
const presses: List<Text> = ["m", "M", "b", "B", "w", "W", "a", "A", "f", "e", "r", "u", "n", "N"]
  + [left, right, up, down, "t", "s", "p", "?Meru?", "2\r", "4181\r\x7f\x7f\x7f\r"]

test "any keys, in a window that keeps changing size, do just what the model says" (seed: u64) {
  var rng = random.new(seed)
  var expected = Expected {
    joint: if rng.below(2) == 0 { Model {} } else { model.random_joint(seed) },
  }

  var window = Window(keys_for(expected.joint, 0), (rng.below(90), rng.below(30)))
  for _ in 0..25 {
    key = presses[rng.below(presses.size)]
    expected.press(key)
    window.session.resize((rng.below(90), rng.below(30)))
    _ = window.press(key)
  }

  window.session.resize(large)
  screen = window.press(if expected.shows_table { "" } else { "t" })
  expect says(screen, if expected.is_fine { "f coarse steps" } else { "f fine steps" })

  Model { main, branch, wall, angle, .. } = expected.joint
  if branch <= main and 0 < 2 * wall < branch and 0 < angle < 18_000 {
    check_screen(screen, expected.joint, expected.selected)
  } else {
    expected.joint.check_values(screen)
    expect says(screen, "can't be cut") and not screen.contains("Around")
  }
}
