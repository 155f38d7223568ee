import ./sites { flat_site, rough_site, square_pad }

fn after(actions: [Action]) -> App {
  var app = App.new("Flat", flat_site())
  for action in actions { app.apply(action) }
  app
}

test "raising a pad makes fill, and removing it takes that away" {
  expect after([:add_pad]).totals.fill == 0
  expect after([:add_pad, :adjust(:height, :up)]).totals.fill > 0
  expect after([:add_pad, :adjust(:height, :up), :remove_pad]).totals == Totals {}
}

test "only the selected pad changes, and the selection goes around" {
  app = after([:add_pad, :add_pad, :add_pad, :select(:up), :next_step, :adjust(:height, :down)])
  expect app.plan.pads.map(pad => pad.height) == [-1000, 0, 0]
}

test "an action that needs a pad says so" {
  expect after([each<Action>(:remove_pad, :select(:up), :adjust(:x, :up))]).notice
    .contains("no pad")
}

test "shrinkage stops at 0" {
  app = after(List.filled(16, Action.shrink(:down)))
  expect app.plan.shrinkage == 0 and not app.notice.is_empty()
}

test "the totals and the selection always fit the plan" (seed: u8, actions: List<Action>) {
  var app = App.new("Rough", rough_site(seed))
  for action in actions {
    app.apply(action)
    expect app.totals == totals_of(app.survey.value, app.plan)
    expect app.plan.pads.is_empty() or app.selected < app.plan.pads.size
  }
}

test "undo goes back a change at a time" {
  before = after([:add_pad, :add_pad, :adjust(:height, :up)])
  app = after([
    :add_pad,
    :add_pad,
    :adjust(:height, :up),
    :remove_pad,
    :shrink(:up),
    :next_step,
    :undo,
    :undo,
  ])
  expect app.plan == before.plan and app.totals == before.totals and app.selected == 1
  expect after([:add_pad, :undo]).is_saved()
  expect after([:undo]).notice.contains("nothing to undo")
}

// Presses b with the last of these pads selected, on a flat site.
fn after_balancing(take pads: List<Pad>) -> App {
  var app = App.new("Flat", flat_site(), Plan { pads, shrinkage: 0 })
  app.apply(:select(:down))
  app.apply(:balance)
  app
}

test "b moves only the selected pad, to the height that it names, and that can be undone" {
  (mound, pit) = (square_pad(25, 50, 20, 3), square_pad(75, 50, 20, 0))
  var app = after_balancing([mound, pit])
  expect app.notice == "The site balances with this pad at -3 ft."
  expect app.plan == Plan { pads: [mound, Pad { ..pit, height: -3000 }], shrinkage: 0 }
  app.apply(:undo)
  expect app.plan.pads == [mound, pit]
}

test "b gives the reason why no height will do, and changes nothing" {
  (inside, overhanging) = (square_pad(30, 50, 20, 1), square_pad(95, 50, 20, 0))

  // By geometry, the large pad moves 446.2 cubic yards more than the small one can.
  (pads, reason) = each<(List<Pad>, Str)>(
    ([inside, overhanging], "This pad runs off the survey at every height."),
    ([overhanging, inside], "Another pad runs off the survey."),
    (
      [square_pad(35, 50, 40, 5), square_pad(90, 50, 10, 0)],
      "The closest that stays on the survey is -2.25 ft, with 446.3 cy to haul in.",
    ),
    (
      [square_pad(35, 50, 40, -5), square_pad(90, 50, 10, 0)],
      "The closest that stays on the survey is 2.25 ft, with 446.3 cy to haul out.",
    ),
  )
  app = after_balancing(pads)
  expect app.notice == "No workable height balances the site. {reason}"
  expect app.plan.pads == pads and app.is_saved()
}

test "a depth stops at 0, and a change to it is unsaved until it's undone" {
  (less, more) = each<(Action, Action)>(
    (:adjust_topsoil(:down), :adjust_topsoil(:up)),
    (:adjust(:paving, :down), :adjust(:paving, :up)),
  )
  var app = App.new("Flat", flat_site(), Plan { pads: [square_pad(50, 50, 20, 1)] })
  app.apply(less)
  expect app.is_saved()
  app.apply(more)
  expect not app.is_saved()
  app.apply(:undo)
  expect app.is_saved()
}
