fn app_after(actions: [Action]) -> App {
  var app = App.new()
  for action in actions {
    app.apply(action) catch _ {}
  }

  app
}

test "a nudge moves by a step of the unit that's shown" {
  expect app_after([:nudge(:main, :up)]).dimensions.main == 117_475_000  // 4.625 in
  expect app_after([:switch_unit, :nudge(:main, :up)]).dimensions.main == 119_300_000
  expect app_after([:switch_step, :nudge(:angle, :down)]).dimensions.angle == 5950
}

test "the opposite nudge undoes a nudge" (earlier: List<Action>, field: Field) {
  var app = app_after(earlier)
  before = app.dimensions
  app.apply(:nudge(field, :up)) catch _ { return }
  expect field.value(app.dimensions) > field.value(before)
  app.apply(:nudge(field, :down))
  expect app.dimensions == before
}

test "a nudge below zero is refused, and not cut short" {
  var app = app_after(List.filled(15, Action.nudge(:wall, :down)))
  expect app.apply(:nudge(:wall, :down)) fails OutOfRange { field: :wall }
  expect app.dimensions.wall == 4 * inch / 1000
}

test "the marks go around in a circle" {
  expect app_after([:step_mark(:down)]).selected == 15
  expect app_after(List.filled(17, Action.step_mark(:up))).selected == 1
}

test "changing the count keeps the place on the pipe" {
  var app = app_after(List.filled(4, Action.step_mark(:up)))
  app.apply(:change_mark_count(:up))
  expect (app.selected, app.mark_count) == (6, 24)
}

test "a place between two new marks goes to the nearer" {
  // Of 16 marks, 1 is at 22.5°, 3 at 67.5° and 15 at 337.5°. Twelve marks are 30° apart.
  (before, after) = each((1, 1), (3, 2), (15, 11))
  var app = app_after(List.filled(before, Action.step_mark(:up)))
  app.apply(:change_mark_count(:down))
  expect (app.selected, app.mark_count) == (after, 12)
}
