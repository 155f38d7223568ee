import ./sites { flat_site, rough_site }

fn after(actions: [Action]) -> App {
  var app = App.new("Flat", flat_site())
  for action in actions { app.apply(action) }
  app
}

test "raising a pad makes fill, and removing it takes that away" {
  expect after([:add_pad]).totals.fill == 0
  expect after([:add_pad, :adjust(:height, :up)]).totals.fill > 0
  expect after([:add_pad, :adjust(:height, :up), :remove_pad]).totals == Totals {}
}

test "only the selected pad changes, and the selection goes around" {
  app = after([:add_pad, :add_pad, :add_pad, :select(:up), :next_step, :adjust(:height, :down)])
  expect app.plan.pads.map(pad => pad.height) == [-1000, 0, 0]
}

test "an action that needs a pad says so" {
  expect after([each<Action>(:remove_pad, :select(:up), :adjust(:x, :up))]).notice
    .contains("no pad")
}

test "shrinkage stops at 0" {
  app = after(List.filled(16, Action.shrink(:down)))
  expect app.plan.shrinkage == 0 and not app.notice.is_empty()
}

test "the totals and the selection always fit the plan" (seed: u8, actions: List<Action>) {
  var app = App.new("Rough", rough_site(seed))
  for action in actions {
    app.apply(action)
    expect app.totals == Earthwork.of(app.survey.value, app.plan.pads).totals()
    expect app.plan.pads.is_empty() or app.selected < app.plan.pads.size
  }
}

test "undo goes back a change at a time" {
  before = after([:add_pad, :add_pad, :adjust(:height, :up)])
  app = after([
    :add_pad,
    :add_pad,
    :adjust(:height, :up),
    :remove_pad,
    :shrink(:up),
    :next_step,
    :undo,
    :undo,
  ])
  expect app.plan == before.plan and app.totals == before.totals and app.selected == 1
  expect after([:add_pad, :undo]).is_saved()
  expect after([:undo]).notice.contains("nothing to undo")
}
