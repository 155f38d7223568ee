// The program's state, and what each action does to it. This module knows nothing about the screen.
import ./balance { Outcome, balance, cut_makes_fill, plan_at }
import ./earthwork { Earthwork }
import ./editing { Direction, Field, Step }
import ./group { Group }
import ./layers { Layers }
import ./measure { Point }
import ./pad { Pad }
import ./plan { Plan }
import ./subgrade { earth_moved }
import ./survey { Survey }
import ./totals { Shrinkage, Totals, volume_text }
import ./volumes { add_up, totals_of }

pub table Picture | title: Str {
  contours        | "Contours"
  depths          | "Cut and fill"
  section         | "Section"
  quantities      | "Quantities"
}

pub table Zoom | factor: Int | next: Zoom {
  whole        | 1           | :near
  near         | 2           | :nearer
  nearer       | 4           | :nearest
  nearest      | 8           | :whole
}

pub type Axis = west_east | south_north

pub type Action =
  | add_pad
  | remove_pad
  | select(Direction)
  | adjust(Field, Direction)
  | shrink(Direction)
  | adjust_topsoil(Direction)
  | next_step
  | toggle_together
  | balance
  | undo
  | show(Picture)
  | next_zoom
  | turn_section
  | move_section(Direction)

// What an undo goes back to.
data Version { plan: Plan, selected: Size }

// The state is copied for every key, so its large parts are Frozen.
pub type App {
  pub readonly title: Text,
  pub readonly survey: Frozen<Survey>,
  pub readonly plan: Plan,
  saved_plan: Plan,
  history: List<Frozen<Version>> = [],
  pub readonly earthwork: Frozen<Earthwork>,
  pub readonly layers: Frozen<Layers>,
  pub readonly totals: Totals,
  pub readonly selected: Size = 0,
  pub readonly step: Step = :medium,
  pub readonly is_together: Bool = false,  // The selected pad carries those inside it.
  pub readonly picture: Picture = :contours,
  pub readonly zoom: Zoom = :whole,
  pub readonly section_axis: Axis = :west_east,
  section_offset: Int = 0,  // How far north or east of the focus the section is.
  pub is_confirming_quit: Bool = false,
  pub notice: Text = "",  // What the last action has to say.
}
  // The totals, the map and the warnings are always those of the present plan.
  claim @earthwork.value == Earthwork.of(@survey.value, @plan.pads)
  claim @layers.value == Layers.of(@survey.value, @plan)
  claim @totals == totals_of(@survey.value, @plan)

pub fn App.new(take title: Text, take survey: Survey, take plan: Plan = Plan {}) -> App {
  (earthwork, layers) = (Earthwork.of(survey, plan.pads), Layers.of(survey, plan))
  totals = add_up(earthwork, layers)
  App {
    title,
    survey: Frozen.of(survey),
    plan,
    saved_plan: plan,
    earthwork: Frozen.of(earthwork),
    layers: Frozen.of(layers),
    totals,
  }
}

pub fn App.is_saved(self) -> Bool { @plan == @saved_plan }

pub fn App.mark_saved(edit self) { @saved_plan = @plan }

// It's none only if there are no pads.
pub fn App.selected_pad(self) -> Pad? { @plan.pads.get(@selected) }

fn App.group(self) -> Group { Group { selected: @selected, is_together: @is_together } }

// A cell's elevation once the work is done, or none if it wasn't surveyed.
pub fn App.finished(self, cell: Size) -> Int? {
  (try @survey.ground[cell]) + @earthwork.demands[cell].change()
}

// A cell's fill (positive) or cut (negative), or none if it isn't graded.
pub fn App.earth_moved(self, cell: Size) -> Int? {
  demand = @earthwork.demands[cell]
  if demand.is_graded() { earth_moved(demand, @layers.topsoil, @layers.paving[cell]) } else { none }
}

// The lowest and highest of the original ground and the pads' heights.
pub fn App.elevation_range(self) -> (Int, Int) {
  var lowest: Int = @survey.lowest, highest: Int = @survey.highest
  for pad in @plan.pads {
    (lowest, highest) = (min(lowest, pad.height), max(highest, pad.height))
  }

  (lowest, highest)
}

// The center of the selected pad, or of the site if there are no pads.
pub fn App.focus(self) -> Point {
  @selected_pad().map(pad => pad.center()) else @survey.grid.middle()
}

// The point in the middle of the picture.
pub fn App.view_center(self) -> Point {
  if @zoom is :whole { @survey.grid.middle() } else { @focus() }
}

pub fn App.section_ends(self) -> (Point, Point) {
  center = @view_center()
  match @section_axis {
    :west_east => {
      (y, half) = (@focus().y + @section_offset, @survey.grid.width() / @zoom.factor / 2)
      (Point { x: center.x - half, y }, Point { x: center.x + half, y })
    }
    :south_north => {
      (x, half) = (@focus().x + @section_offset, @survey.grid.length() / @zoom.factor / 2)
      (Point { x, y: center.y - half }, Point { x, y: center.y + half })
    }
  }
}

pub fn App.apply(edit self, action: Action) {
  @notice = ""
  match action {
    :add_pad => @add_pad()
    :remove_pad => @remove_pad()
    :select(direction) => @select(direction)
    :adjust(field, direction) => @adjust(field, direction)
    :shrink(direction) => @shrink(direction)
    :adjust_topsoil(direction) => @adjust_topsoil(direction)
    :next_step => @step = @step.next
    :toggle_together => @is_together = not @is_together
    :balance => @balance()
    :undo => @undo()
    :show(picture) => @picture = picture
    :next_zoom => @zoom = @zoom.next
    :turn_section => @turn_section()
    :move_section(direction) => @move_section(direction)
  }
}

fn App.add_pad(edit self) {
  @set_plan(Plan { ..@plan, pads: @plan.pads + [editing.new_pad(@survey.value, @plan.pads)] })
  @selected = @plan.pads.size - 1
}

fn App.remove_pad(edit self) {
  if @selected_pad() is none { return @ask_for_pad() }
  var plan = @plan
  _ = plan.pads.remove(@selected)
  @set_plan(plan)
  @selected = max(@selected - 1, 0)
}

fn App.select(edit self, direction: Direction) {
  if @selected_pad() is none { return @ask_for_pad() }
  @selected = (@selected + direction.sign).floor_mod(@plan.pads.size)
  @section_offset = 0
}

fn App.adjust(edit self, field: Field, direction: Direction) {
  // Either the pad takes its step along with all that it carries, and one undo takes that back, or
  // that would pass a limit and nothing moves.
  claim if (old self).selected_pad() is some(pad) {
    if editing.adjusted(pad, field, direction, @step, @survey.value) is some(changed)
        and not @group().is_blocked((old @plan).pads, changed) {
      @selected_pad() == changed
        and @group().has_moved(old @plan, @plan)
        and if @plan != old @plan {
          @history.size == (old @history).size + 1 and @history[@history.size - 1].plan == old @plan
        }
    } else {
      @plan == old @plan and @notice == "That can't go a whole step further."
    }
  }

  pad = @selected_pad() else return @ask_for_pad()
  changed =
    editing.adjusted(pad, field, direction, @step, @survey.value) else return @report_limit()
  @set_plan(@group().moved(@plan, changed) else return @report_limit())
}

fn App.shrink(edit self, direction: Direction) {
  shrinkage = Shrinkage.of(@plan.shrinkage + direction.sign) else return @report_limit()
  @set_plan(Plan { ..@plan, shrinkage })
}

fn App.adjust_topsoil(edit self, direction: Direction) {
  topsoil = editing.adjusted_depth(@plan.topsoil, direction, @step) else return @report_limit()
  @set_plan(Plan { ..@plan, topsoil })
}

fn App.balance(edit self) {
  claim @plan == old @plan or cut_makes_fill(@totals, @plan.shrinkage)

  // Nothing in the plan changes but the heights of the selected pad and those that it carries.
  claim @selected == old @selected and @survey == old @survey
  claim match (old self).selected_pad() {
    some(_) =>
      @selected_pad() is some(after) and @group().at_height(old @plan, after.height) == @plan
    none => @plan == old @plan
  }

  // Either the pad is now at the height that's named, and the site balances, or it hasn't moved and
  // the notice says that no height will do.
  claim if @selected_pad() is some(after) {
    if balance(@survey.value, old @plan, @group()) is :balanced(_) {
      @notice == "The site balances with this pad at {@survey.units.text(after.height)}."
        and cut_makes_fill(@totals, @plan.shrinkage)
    } else {
      @notice.starts_with("No workable height balances the site. ") and @plan == old @plan
    }
  }

  if @selected_pad() is none { return @ask_for_pad() }
  outcome = balance(@survey.value, @plan, @group())
  if outcome is :balanced(trial) { @set_plan(plan_at(@plan, @group(), trial.height)) }
  is_carrying = @plan.pads.any(pad => @group().carries(@plan.pads, pad))
  @notice = describe(outcome, @survey.value, @plan.shrinkage, is_carrying)
}

fn describe(outcome: Outcome, survey: Survey, shrinkage: Shrinkage, is_carrying: Bool) -> Text {
  refusal = "No workable height balances the site."
  match outcome {
    :balanced(trial) => "The site balances with this pad at {survey.units.text(trial.height)}."
    :unbalanced(trial) => {
      haul = trial.totals.haul(shrinkage)
      remainder = "{volume_text(haul, survey)} to haul {if haul < 0 { "in" } else { "out" }}"
      "{refusal} The closest that stays on the survey is {survey.units.text(trial.height)}, with {remainder}."
    }
    :always_runs_off if is_carrying =>
      "{refusal} This pad or one that it carries runs off the survey at every height."
    :always_runs_off => "{refusal} This pad runs off the survey at every height."
    :other_runs_off => "{refusal} Another pad runs off the survey."
  }
}

fn App.undo(edit self) {
  version = @history.pop() else {
    @notice = "There's nothing to undo."
    return
  }

  @regrade(version.plan)
  @selected = version.selected
}

fn App.turn_section(edit self) {
  @section_axis = if @section_axis is :west_east { :south_north } else { :west_east }
  @section_offset = 0
  @picture = :section
}

fn App.move_section(edit self, direction: Direction) {
  @section_offset += direction.sign * @step.distance(@survey.value)
  @picture = :section
}

fn App.ask_for_pad(edit self) { @notice = "There's no pad yet. Press a to add one." }

fn App.report_limit(edit self) { @notice = "That can't go a whole step further." }

fn App.set_plan(edit self, take plan: Plan) {
  if plan == @plan { return }
  @history.push(Frozen.of(Version { plan: @plan, selected: @selected }))
  @regrade(plan)
}

fn App.regrade(edit self, take plan: Plan) {
  (earthwork, layers) = (Earthwork.of(@survey.value, plan.pads), Layers.of(@survey.value, plan))
  @totals = add_up(earthwork, layers)
  @earthwork = Frozen.of(earthwork)
  @layers = Frozen.of(layers)
  @plan = plan
}
