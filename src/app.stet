// What the user has chosen, and how each action changes it. Nothing here knows about the screen,
// so the size of the window can't affect a measurement.
import ./cut { Cut, Edge }
import ./field { Field }
import ./joint { Dimensions, Joint }
import ./marks { MarkCount }
import ./setback { Setback }
import ./units { Unit, degree, inch }

pub table Direction | sign: Int {
  down              | -1
  up                | 1
}

pub type Action =
  | nudge(Field, Direction)
  | set(Field, Int)
  | step_mark(Direction)
  | change_mark_count(Direction)
  | switch_unit
  | switch_edge
  | switch_step
  | switch_setback

pub type OutOfRange { pub field: Field }

// A 2 in Schedule 40 branch on a 4 in main.
const first_dimensions = Dimensions {
  main: 4500 * inch / 1000,
  branch: 2375 * inch / 1000,
  wall: 154 * inch / 1000,
  angle: 60 * degree,
}

pub type App {
  pub readonly dimensions: Dimensions = first_dimensions,
  pub readonly edge: Edge = :inside,
  pub readonly setback: Setback = 0,
  pub readonly unit: Unit = :inches,
  pub readonly has_fine_steps: Bool = false,
  pub readonly mark_count: MarkCount = 16,
  pub readonly selected: Size = 0,
}
  claim @selected < @mark_count
  claim marks.is_offered(@mark_count)

  // The throat, both sides and the far side always get a mark.
  claim @mark_count % 4 == 0

pub fn App.new() -> App { App {} }

pub fn App.apply(edit self, action: Action) {
  claim if fails { identical(self, old self) }

  // Switching units changes nothing else, and can't be refused.
  claim if action is :switch_unit { succeeds and @unit != old @unit }
  claim if action is :switch_unit { identical(self, App { ..old self, unit: @unit }) }

  // A value changes only if the action names it, and the edge only when it's switched.
  claim action.names(:main) or @dimensions.main == old @dimensions.main
  claim action.names(:branch) or @dimensions.branch == old @dimensions.branch
  claim action.names(:wall) or @dimensions.wall == old @dimensions.wall
  claim action.names(:angle) or @dimensions.angle == old @dimensions.angle

  claim (@edge != old @edge) == (action is :switch_edge)
  claim (@unit != old @unit) == (action is :switch_unit)
  claim (@has_fine_steps != old @has_fine_steps) == (action is :switch_step)

  // The line moves only when it's switched: back by 1 in or 25 mm, or else to the throat.
  claim @setback == match (action, old @unit) {
    (:switch_setback, _) if old @setback > 0 => 0
    (:switch_setback, :inches) => 25_400_000
    (:switch_setback, :millimeters) => 25_000_000
    else => old @setback
  }

  // Moving it changes nothing else.
  claim if action is :switch_setback { identical(self, App { ..old self, setback: @setback }) }

  // A value that's in range is always taken, exactly as it's given, and any other is refused.
  claim if action is :set(field, value) {
    succeeds == field.allows(value) and if succeeds { field.value(@dimensions) == value }
  }

  // A nudge moves by exactly one step of the unit that's shown, unless that would leave the range.
  claim if action is :nudge(field, direction) {
    wanted = (old self).one_step_away(field, direction)
    succeeds == field.allows(wanted) and if succeeds { field.value(@dimensions) == wanted }
  }

  // Nothing else is refused, and a refusal names the value.
  claim if fails OutOfRange { field } { action.names(field) }

  // The count moves to the next that's offered, and the selection to the nearest new mark.
  claim @mark_count == match action {
    :change_mark_count(:up) => marks.more_than(old @mark_count)
    :change_mark_count(:down) => marks.fewer_than(old @mark_count)
    else => old @mark_count
  }

  claim if action is :change_mark_count(_) { @has_nearest_mark_to(old self) }

  // An arrow moves by one mark, around the pipe, and nothing else moves the selection.
  claim match action {
    :step_mark(:up) => @selected == (old @selected + 1) % @mark_count
    :step_mark(:down) => (@selected + 1) % @mark_count == old @selected
    :change_mark_count(_) => true
    else => @selected == old @selected
  }

  match action {
    :nudge(field, direction) => {
      step = field.step(@unit, @has_fine_steps)
      @set(field, field.value(@dimensions) + direction.sign * step)
    }
    :set(field, value) => @set(field, value)
    :step_mark(direction) => @selected = (@selected + direction.sign).floor_mod(@mark_count)
    :change_mark_count(:up) => @respace(marks.more_than(@mark_count))
    :change_mark_count(:down) => @respace(marks.fewer_than(@mark_count))
    :switch_unit => @unit = @unit.other()
    :switch_edge => @edge = @edge.other()
    :switch_step => @has_fine_steps = not @has_fine_steps

    // The amount is kept as a length, so that switching units can't move the line.
    :switch_setback => @setback = if @setback == 0 { setback.for_unit(@unit) } else { 0 }
  }
}

spec fn Action.names(self, field: Field) -> Bool {
  (self is :nudge(named, _) | :set(named, _)) and named == field
}

spec fn App.one_step_away(self, field: Field, direction: Direction) -> Int {
  step = field.step(@unit, @has_fine_steps)
  field.value(@dimensions) + if direction is :up { step } else { -step }
}

// Whether no mark is nearer than the selected one to the place that `earlier` had selected.
spec fn App.has_nearest_mark_to(self, earlier: App) -> Bool {
  every other in 0..@mark_count { @gap(@selected, earlier) <= @gap(other, earlier) }
}

// How far this mark is from the one that `earlier` had selected, by the shorter way around. A whole
// turn is the product of the two counts, which makes it a whole number.
spec fn App.gap(self, mark: Int, earlier: App) -> Int {
  one_way = (mark * earlier.mark_count - earlier.selected * @mark_count).abs()
  min(one_way, @mark_count * earlier.mark_count - one_way)
}

fn App.set(edit self, field: Field, value: Int) {
  @dimensions = field.changed(@dimensions, value) else fail OutOfRange { field }
}

// Selects the new mark that's nearest to the old one.
fn App.respace(edit self, count: MarkCount) {
  proved require marks.is_offered(count)

  @selected = (@selected * count + @mark_count / 2) / @mark_count % count
  @mark_count = count
}

// Fails with the reason if the joint can't be made.
pub fn App.cut(self) -> Cut {
  claim succeeds == joint.can_be_made(@dimensions)
  claim if fails joint.Problem(problem) { problem.is_true_of(@dimensions) }
  claim if succeeds {
    result.joint.dimensions == @dimensions and result.edge == @edge and result.setback == @setback
  }

  Cut { joint: Joint(@dimensions), edge: @edge, setback: @setback }
}
