// The claims cover each change to a layout. This checks that each control makes just its own
// change, and that the page then shows and saves what a plain model expects.
import random
import test_tabs { BrowserTab, css }
import ./editor { choose, figures, open_saved, rectangle, saved_layout, start_drag }
import ./rules/findings { Kilometers }
import ./rules/model
import ./rules/spread { Format, Spread }

with test_tabs

data Plan { format: Format, allowance: Int, spreads: List<Spread> }

type Step =
  | scale
  | binding
  | allowance
  | drag
  | nudge
  | turn
  | remove
  | pin
  | add
  | fill_gaps
  | lay_out
  | clear
  | restore
  | reload

fn plan_of(layout: Layout) -> Plan {
  Plan { format: layout.format, allowance: layout.allowance, spreads: layout.spreads }
}

fn saved_plan(tab: BrowserTab) -> Plan { plan_of(saved_layout(tab)) }

// Takes a step on the page, and returns the plan that it should leave. The planner may put its
// spreads anywhere, so those are copied from what's saved.
fn take_step(tab: BrowserTab, step: Step, take plan: Plan, roll: Size) -> Plan {
  match step {
    :scale => {
      plan.format.scale = 15 + roll % 26
      tab.type("Scale", "{plan.format.scale}")
    }
    :binding => {
      plan.format.binding = Binding.all[roll % 3]
      tab.type("Binding", ["Sewn, 6 mm", "Glued, 12 mm", "Wire, 20 mm"][roll % 3])
    }
    :allowance => {
      plan.allowance = 2 + 2 * (roll % 24)
      tab.type("Pages allowed", "{plan.allowance}")
    }
    :drag | :nudge | :turn | :remove | :pin =>
      handle_spread(tab, step, edit plan, roll % plan.spreads.size)
    :add => {
      tab.click("Add a spread")
      plan.spreads.push(saved_plan(tab).spreads[plan.spreads.size])
    }
    :fill_gaps => if tab.is_enabled("Fill the gaps") {
      tab.click("Fill the gaps")
      plan.spreads.extend(saved_plan(tab).spreads[plan.spreads.size..])
    }
    :lay_out => {
      choose(tab, "Lay out afresh")
      plan.spreads.retain(spread => spread.is_pinned)
      has_pins = not plan.spreads.is_empty()
      plan.spreads.extend(saved_plan(tab).spreads[plan.spreads.size..])
      expect has_pins or tab.texts(css(".cost strong")) == ["{2 * plan.spreads.size} pages"]
    }
    :clear => {
      choose(tab, "Remove every spread")
      plan.spreads.retain(spread => spread.is_pinned)
    }
    :restore => {
      choose(tab, "Restore the first draft")
      plan = plan_of(first_draft())
    }
    :reload => {
      tab.reload()
      expect tab.is_disabled("Undo")
    }
  }

  plan
}

fn handle_spread(tab: BrowserTab, step: Step, edit plan: Plan, index: Int) {
  Spread { id, center, orientation, is_pinned } = copy plan.spreads[index]
  before = copy plan
  (long, short) = (105 * plan.format.scale, 74 * plan.format.scale)
  (wide, tall) = if orientation == :upright { (long, short) } else { (short, long) }
  tab.focus(css("#spread-{id}"))
  match step {
    :drag => {
      // Its frame stops in the sheet's corner, so that's exactly where it ends up.
      start_drag(tab, (center.x + 500, center.y + 500), (-100, -100))
      tab.pointer_up()
      plan.spreads[index].center = Point(wide, tall)
    }
    :nudge => {
      tab.press("shift+right")
      plan.spreads[index].center = Point(
        (center.x + 10 * plan.format.scale).clamp(wide, 27_000 - wide),
        center.y.clamp(tall, 19_000 - tall),
      )
    }
    :turn => {
      tab.press("t")
      plan.spreads[index].orientation = if orientation == :upright { :sideways } else { :upright }
    }
    :pin => {
      tab.press("k")
      plan.spreads[index].is_pinned = not is_pinned
    }
    else => {
      tab.press("delete")
      _ = plan.spreads.remove(index)
    }
  }

  if is_pinned and step != :pin { plan = before }
}

fn expect_shown(tab: BrowserTab, plan: Plan) {
  walked = model.atlas(plan.spreads, plan.format)
  for i, spread in walked.spreads {
    expect tab.name_of(css("#spread-{spread.id}"))
      == "Pages {2 * i + 2}–{2 * i + 3}, {spread.orientation.name}"

    (long, short) = (210 * plan.format.scale, 148 * plan.format.scale)
    (width, height) = if spread.orientation == :upright { (long, short) } else { (short, long) }
    expect rectangle(tab, "#spread-{spread.id} .outline")
      == [spread.center.x - width / 2, spread.center.y - height / 2, width, height]
  }

  alone = model.only_here(plan.spreads, plan.format)
  expect tab.count(css("#tracing .spare")) == alone.count(it => it.0 == 0 and it.1.is_empty())
  expect tab.count(css("#tracing .pin")) == plan.spreads.count(spread => spread.is_pinned)

  expect tab.texts(css("#tracing .lost")) == walked.lost
  expect tab.count(css("#tracing .gap")) == walked.gaps.size
  gaps = walked.gaps.map(gap => "{gap.length().with_commas()} m of trail")
  expect tab.texts(css(".faults strong")).sorted() == (walked.lost + gaps).sorted()

  var warnings = List<Text>()
  for i, spread in walked.spreads {
    mm = model.mm_off_sheet(spread, plan.format)
    if mm > 0 {
      warnings.push("Pages {2 * i + 2}–{2 * i + 3} hang {mm} mm off the sheet")
    }
  }

  expect tab.texts(css(".faults li"))[walked.lost.size + gaps.size..] == warnings

  (missing, pages) =
    (Kilometers.units(walked.gaps.sum(gap => gap.length()).ceil_div(10)), 2 * plan.spreads.size)
  expect figures(tab) == [
    "Covered {54.55 - missing} km",
    "Missing {missing} km",
    "Whole trail 54.55 km",
    "Places {16 - walked.lost.size} of 16",
    "Spreads {plan.spreads.size}",
    "Pages {pages} of {plan.allowance}",
  ]

  is_whole = walked.gaps.is_empty() and walked.lost.is_empty()
  expect tab.is_disabled("Fill the gaps") == is_whole
  expect tab.is_visible("Ready for the printer") == (is_whole and pages <= plan.allowance)
  expect tab.is_disabled("Fit the book") == (is_whole and pages <= plan.allowance)

  arrows = walked.arrows.flat_map(it => it)
  expect tab.count(css("#tracing .arrow")) == arrows.size
  for arrow in arrows {
    color = if arrow.is_red { ".over-gap" } else { ":not(.over-gap)" }
    place =
      "translate({arrow.point.x} {arrow.point.y}) rotate({[270, 0, 90, 180][Int(arrow.edge)]})"
    expect tab.texts(css("#tracing .arrow{color}[transform=\"{place}\"]")).has("{arrow.page}")
  }
}

test "each control makes just its own change, which is shown, saved and can be undone" {
  set_time_limit(5m)
  var chance = random.new(each(1, 2, 3, 4))

  // No setting starts as it is in the first draft or the other tests, so a reset to one would show.
  var start = first_draft()
  start.set_scale(31)
  start.set_binding(:wire)
  start.set_allowance(30)

  tab = open_saved(start)
  var plan = plan_of(start), steps: List<Step> = Step.all
  chance.shuffle(edit steps)
  for step in steps {
    before = copy plan
    plan = take_step(tab, step, plan, chance.below(1000))
    expect saved_plan(tab) == plan
    if plan != before {
      tab.click("Undo")
      expect saved_plan(tab) == before
      tab.click("Redo")
      expect saved_plan(tab) == plan
    }

    expect_shown(tab, plan)

    // These would leave the later steps too little to spoil.
    if step is :clear | :restore {
      tab.click("Undo")
      plan = before
    }
  }
}
