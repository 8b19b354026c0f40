// The numbers on the screen.
import io
import system { FakeDisk }
import extra/term_ui as ui
import /src/model { Model }
import ./screen_checks { check_screen }
import ./window { Window, equal_pipes_keys, keys_for, large, left, right, says, screen_after }

with Fs, Disk, FileInfo, FileControl = FakeDisk.new()

test "the measurements follow the edge" {
  expect says(screen_after(""), "Grind outside edge back 0.089 in")
  expect says(screen_after("e" + right.repeat(8)), "Line to cut 1.371 in (1 3/8) Grind inside edge")
}

test "Hollow comes after Grind, in the same form" {
  keys = equal_pipes_keys + right.repeat(4)
  expect says(screen_after(keys), "Grind inside edge back 1.005 in (1) Hollow 0.262 in (1/4)")
  expect says(screen_after(keys + "u"), "Grind inside edge back 25.5 mm Hollow 6.6 mm")
}

test "the table is beside the curve until t hides it" {
  expect screen_after("").contains("Mark  Around  To cut")
  expect screen_after("").contains("   8   3.731   1.193")
  expect screen_after("u").contains("   8    94.8    30.3")
  expect not screen_after("t").contains("To cut")
}

test "the table scrolls to the selected mark" {
  var window = Window("NNNN" + left)
  expect says(ui.highlighted_text(window.frame()), "71 7.358")
}

fn check_screen_and_file(joint: Model, selected: Size) {
  screen = screen_after(keys_for(joint, selected) + "s", large)
  check_screen(screen, joint, selected)
  expect says(screen, "Saved the table as saddle-1.txt.")
  joint.check_sheet(io.read_text("saddle-1.txt"))
}

test "every number on the screen and in the file is the model's, for the joint that was typed" (
  seed: u64,
  mark: u8,
) {
  joint = model.random_joint(seed)
  check_screen_and_file(joint, mark % joint.count)
}

test "every number on the screen and in the file is the model's, at the limits of every value" {
  joint = Model {
    ..each(model.odd_joints),
    fits_inside: each(true, false),
    is_metric: each(true, false),
  }

  check_screen_and_file(joint, joint.count / 4)
}

test "every number on the screen and in the file is the model's, at the limits with a setback" {
  joint = Model {
    ..each(model.odd_joints),
    fits_inside: each(true, false),
    setback: 25_400_000,
    is_metric: each(true, false),
  }

  check_screen_and_file(joint, joint.count / 4)
}
