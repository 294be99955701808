import json
import random
import ../land/first_draft { first_draft }
import ../land/marram_way { route }
import ./ground { Point }
import ./layout { Allowance }
import ./model
import ./overhanging
import ./samples { add_saved, fresh_book, inland, laid, saved, scattered }
import ./spread { Binding, Format, Orientation }

fn allowing(take layout: Layout, pages: Int) -> Layout {
  layout.set_allowance(Allowance.of(pages) else panic("{pages} pages can't be allowed"))
  layout
}

fn fitted_book(layout: Layout) -> Layout {
  :fitted(now) = fit(layout, route) else panic("it doesn't fit")
  now
}

// What has to be true of a fitted book, by the plain model where there is one.
fn expect_well_fitted(was: Layout, now: Layout) {
  format = was.format
  walked = model.atlas(now.spreads, format)
  expect walked.gaps == [] and walked.lost == [] and 2 * now.spreads.size <= was.allowance
  expect now.format == format and now.allowance == was.allowance

  kept = was.spreads.filter(spread => now.spreads.has(spread))
  removed = was.spreads.filter(spread => not now.spreads.has(spread))
  added = now.spreads.filter(spread => not was.spreads.has(spread))
  expect removed.is_empty() or 2 * now.spreads.size == was.allowance
  expect not (removed + added).any(spread => spread.is_pinned)

  // A new spread is new, and not one of hers that has been moved or put back.
  expect added.all(spread => was.find(spread.id) is none)
  expect added.all(spread => not removed.any(other => are_alike(other, spread)))

  expect added.all(spread => model.mm_off_sheet(spread, format) == 0)
  expect model.keeps_margins(kept, added, format)
}

fn expect_rules_kept(layout: Layout) {
  (by_filling, by_afresh) =
    (filled(layout, route).page_count(), laid_afresh(layout, route).page_count())
  match fit(layout, route) {
    :fitted(now) => {
      expect_well_fitted(layout, now)
      expect by_filling > layout.allowance or layout.spreads.all(spread => now.spreads.has(spread))
    }
    :too_long(shortest) => {
      expect layout.allowance < shortest <= min(by_filling, by_afresh)
      if shortest <= 48 {
        roomier = allowing(layout, shortest)
        expect_well_fitted(roomier, fitted_book(roomier))
      }
    }
  }
}

test "the first draft fits 22 pages with six of its spreads, and 28 with all ten" {
  (pages, least) = each((20, 4), (22, 6), (24, 8), (26, 9), (28, 10))
  was = allowing(first_draft(), pages)
  now = fitted_book(was)
  expect_well_fitted(was, now)
  expect count_kept(now, was) >= least and now.page_count() == pages
}

test "a fresh book that's slid to another scale keeps at least four spreads" {
  (scale, pages, by_filling) = each((23, 24, 32), (35, 16, 20))
  var was = allowing(fresh_book(first_draft().format), pages)
  was.set_scale(scale)
  expect filled(was, route).page_count() == by_filling
  now = fitted_book(was)
  expect_well_fitted(was, now)
  expect count_kept(now, was) >= 4 and now.page_count() == pages
}

test "it keeps as many of the first draft's spreads as trying every choice of them does" {
  set_time_limit(5m)
  var best = Map<Int, Int>()
  for choice in 0..1024 {
    var layout = first_draft()
    for i in 0..10 {
      if (choice >> i) & 1 == 0 { layout.remove(i + 1) }
    }

    // The first draft's own test has four spreads kept in the fewest pages.
    if layout.spreads.size <= 4 { continue }
    edit most = best.get_or_insert(filled(layout, route).page_count(), 0)
    most = max(most, layout.spreads.size)
  }

  for pages, most in best {
    expect count_kept(fitted_book(allowing(first_draft(), pages)), first_draft()) >= most
  }
}

test "of several spares, the highest-numbered unpinned one goes" {
  // Each of the first three spreads gets a twin, so the last to be added is on the lowest pages.
  var was = fresh_book(first_draft().format)
  originals = book.bind(was, route.trail)[..3].map(opening => opening.spread)
  twins = originals.reversed().map(spread => was.add(spread.center, spread.orientation))
  was = allowing(was, was.page_count() - 2)

  for id in [twins[0], originals[2].id, twins[1], originals[1].id, twins[2], originals[0].id] {
    expect fitted_book(was).spreads == was.spreads.filter(spread => spread.id != id)
    was.set_pinned(id, true)
  }
}

test "a fresh book with one spread astray gets that one back, at every scale" {
  set_time_limit(5m)
  scale = each(15..=40)
  var was = fresh_book(Format { scale, binding: Binding.all[scale % 3] })
  was = allowing(was, was.page_count())
  was.move(3, Point(27_000, 0))
  now = fitted_book(was)
  expect_well_fitted(was, now)
  expect count_kept(now, was) >= was.spreads.size - 1
}

test "a spread that hangs over is kept or removed like any other" {
  var was = overhanging.glued_at_34()
  hanging = was.spreads[0]
  was.remove(each(2..=7))
  was.add(Point(27_000, 0), :upright)
  now = fitted_book(was)
  expect_well_fitted(was, now)
  expect now.spreads.has(hanging) and count_kept(now, was) == 6

  was = overhanging.glued_at_34()
  add_saved(edit was, Point(27_000, 0), :upright)
  expect fitted_book(was) == overhanging.glued_at_34()
}

test "an empty book fits whenever a fresh one would, and keeps nothing" {
  was = laid([])
  line = Route { trail: inland, places: [] }
  expect fit(was, line).in_words(was) == "Kept 0 spreads, removed 0 and added 4."
  expect fit(allowing(was, 2), line).in_words(allowing(was, 2))
    == "Found no way to fit 2 pages. The shortest book found takes 8."
}

test "pins that take more pages than can be allowed are still counted" {
  var layout = fresh_book(first_draft().format)
  for _ in 0..15 {
    layout.set_pinned(add_saved(edit layout, Point(27_000, 0), :upright), true)
  }

  expect fit(layout, route) == :too_long(50)
}

test "a layout with the largest id can be fitted" {
  var was = first_draft()
  text = json.encode(was).replace(`"id":10`, `"id":9223372036854775807`)
  was = json.try_decode<Layout>(text) else panic("it's a good save")
  expect_well_fitted(was, fitted_book(was))
}

test "the rules hold for a fresh book that's been rescaled, jostled, doubled and pinned" (
  format: Format,
  seed: u32,
) {
  set_time_limit(5m)
  var chance = random.new(seed)
  var layout = fresh_book(format)
  for spread in copy layout.spreads {
    match chance.below(8) {
      0 => layout.move(
        spread.id,
        spread.center.shifted(chance.below(800) - 400, chance.below(800) - 400),
      )
      1 => layout.turn(spread.id)
      2 => layout.add(spread.center, spread.orientation)
      else => {}
    }

    layout.set_pinned(spread.id, chance.below(6) == 0)
  }

  layout.set_scale((format.scale + chance.below(5) - 2).clamp(15, 40))
  expect_rules_kept(allowing(layout, (layout.page_count() + 2 * chance.below(5) - 6).clamp(2, 48)))
}

test "the rules hold for spreads that are scattered anywhere" (
  format: Format,
  pages: Allowance,
  drawn: [(u8, u8, Orientation); 24],
  pinned: [u8; 3],
) {
  set_time_limit(5m)
  var layout = saved(format, pages, scattered(drawn))
  for id in pinned { layout.set_pinned(id % 48, true) }

  expect_rules_kept(layout)
}
