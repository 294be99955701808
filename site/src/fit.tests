// Fit the book, on the page. rules/fitting.tests has what it chooses.
import json
import test_tabs { BrowserTab, css, open_tab, wait }
import ./editor {
  center_of, choose, figures, open_afresh, open_saved, saved_layout, select_pages, selected_pages,
  start_drag,
}
import ./land/first_draft { first_draft }
import ./rules/layout { Layout }
import ./rules/overhanging

with test_tabs

const working = "Fitting the book…"

// A toast ends with its button.
fn messages(tab: BrowserTab) -> List<Text> {
  tab.texts(css("[data-kind]")).map(text => text.replace(" ×", ""))
}

// Waits for any earlier message to go, and returns the new one.
fn fit(tab: BrowserTab) -> Text {
  wait(20s)
  tab.click("Fit the book")
  wait(1s)
  messages(tab).join("\n")
}

fn shortest_in(message: Str, allowed: Int) -> Int {
  rest = message.strip_prefix("Found no way to fit {allowed} pages. The shortest book found takes ")
  rest?.strip_suffix(".")?.to_int() else panic("it said: {message}")
}

// Fits the book, checks that it's ready and that the message is true, and returns how many it kept.
fn expect_fitted(tab: BrowserTab, was: Layout) -> Int {
  message = fit(tab)
  now = saved_layout(tab)
  kept = was.spreads.count(spread => now.spreads.has(spread))
  expect message
    == "Kept {kept} spreads, removed {was.spreads.size - kept} and added {now.spreads.size - kept}."
  expect tab.is_visible("Ready for the printer") and tab.is_disabled("Fit the book")
  expect figures(tab)[5] == "Pages {was.allowance} of {was.allowance}" and now.format == was.format
  kept
}

// README.md shows this one.
test "the first draft becomes a book that can be printed, with five new spreads" {
  set_time_limit(120s)
  tab = open_tab("/")
  expect tab.is_visible("Not ready to print")
  expect (figures(tab)[1], figures(tab)[3]) == ("Missing 4.06 km", "Places 14 of 16")
  expect fit(tab) == "Kept 6 spreads, removed 4 and added 5."
  expect tab.is_visible("Ready for the printer") and figures(tab)[5] == "Pages 22 of 22"

  added = saved_layout(tab).spreads.filter(spread => not first_draft().spreads.has(spread))
  expect added.map(spread => (tab.name_of(css("#spread-{spread.id}")), center_of(tab, spread.id)))
    == [
      ("Pages 4–5, sideways", (4950, 7674)),
      ("Pages 6–7, upright", (5134, 11_956)),
      ("Pages 18–19, sideways", (16_350, 12_672)),
      ("Pages 20–21, upright", (20_690, 9821)),
      ("Pages 22–23, upright", (22_497, 9012)),
    ]

  tab.click("Proofs")
  expect tab.count(css("figure .proof")) == 11 and tab.is_enabled("Print")
}

test "the first draft is fitted in one step of Undo, and with 28 pages loses no spread" {
  set_time_limit(120s)
  tab = open_tab("/")
  expect expect_fitted(tab, first_draft()) >= 6
  expect tab.count(css(".faults li")) == 0
  first_answer = saved_layout(tab)
  tab.click("Undo")
  expect saved_layout(tab) == first_draft() and tab.is_disabled("Undo")
  _ = fit(tab)
  expect saved_layout(tab) == first_answer

  tab.click("Undo")
  tab.type("Pages allowed", "28")
  expect expect_fitted(tab, saved_layout(tab)) == 10
}

test "a fresh book is fitted after a slide to another scale" {
  (scale, pages, verdict) =
    each((23, 24, "Not ready to print"), (35, 16, "All there, but 4 pages over"))
  tab = open_afresh(25, :glued)
  tab.type("Scale", "{scale}")
  tab.type("Pages allowed", "{pages}")
  expect tab.is_visible(verdict)
  expect expect_fitted(tab, saved_layout(tab)) >= 4
}

test "when a spare is all that's over, only that goes" {
  tab = open_saved(overhanging.sewn_at_28())
  expect tab.is_disabled("Fit the book")
  select_pages(tab, "2–3")
  tab.click("Pin")
  tab.type("Pages allowed", "18")
  select_pages(tab, "20–21")
  expect tab.count(css("#tracing .selected .spare")) == 1
  expect fit(tab) == "Kept 9 spreads, removed 1 and added 0."
  expect selected_pages(tab) is none and tab.is_visible("Ready for the printer")
}

test "of two spares that put a fresh book over, one goes and the other is still spare" {
  set_time_limit(120s)
  tab = open_afresh(25, :glued)
  for _ in 0..2 { tab.click("Add a spread") }

  spares = css(".frame[aria-description=Spare]")
  for (id, pages) in [(11, "14–15"), (12, "16–17")] {
    expect tab.name_of(css("#spread-{id}[aria-description=Spare]")) == "Pages {pages}, upright"
    expect center_of(tab, id) == (13_500, 9500)
  }

  expect tab.texts(css("#tracing .spare")) == ["Spare", "Spare"]
  expect tab.is_visible("All there, but 2 pages over")
  expect fit(tab) == "Kept 11 spreads, removed 1 and added 0."
  expect tab.is_visible("Ready for the printer") and tab.name_of(spares) == "Pages 14–15, upright"
  expect tab.texts(css("#tracing .spare")) == ["Spare"]
}

test "a failure changes nothing, not even Undo, and the number that it gives is enough" {
  set_time_limit(120s)
  tab = open_tab("/")
  for _ in 0..10 {
    for key in ["n", "k"] { tab.press(key) }
  }

  pinned = saved_layout(tab)
  shortest = shortest_in(fit(tab), 22)
  expect shortest is 24 | 26 | 28 and saved_layout(tab) == pinned

  tab.click("Undo")
  expect tab.count(css("#tracing .pin")) == 9
  tab.click("Redo")
  tab.type("Pages allowed", "{shortest}")
  expect expect_fitted(tab, saved_layout(tab)) == 10
}

test "four pages aren't enough, and what was undone can still be redone" {
  tab = open_tab("/")
  tab.type("Pages allowed", "4")
  for key in ["n", "t", "ctrl+z"] { tab.press_in(css("#spread-1"), key) }

  expect shortest_in(fit(tab), 4) <= 20 and tab.is_enabled("Redo")
}

test "a pinned spread stays, though it would otherwise have gone" {
  set_time_limit(120s)
  tab = open_tab("/")
  _ = fit(tab)
  expect saved_layout(tab).find(9) is none
  tab.click("Undo")

  select_pages(tab, "18–19")
  tab.click("Pin")
  was = saved_layout(tab)
  choose(tab, "Lay out afresh")
  tab.click("Undo")
  _ = expect_fitted(tab, was)
  expect saved_layout(tab).spreads.filter(it => it.is_pinned) == [was.spreads[8]]
}

test "the page says that it's working, until it has finished" {
  tab = open_tab("/")
  tab.type("Pages allowed", each("4", "22"))
  expect not tab.is_visible(working)
  tab.click("Fit the book")
  expect tab.is_visible(working) and tab.is_disabled("Fit the book")
  wait(1s)
  expect not tab.is_visible(working) and messages(tab).size == 1
}

test "the answer is dropped if the layout changes meanwhile, here or in another tab" {
  tab = open_tab("/")
  select_pages(tab, "18–19")
  tab.click("Fit the book")

  var changed = first_draft()
  changed.set_pinned(9, true)
  match each("here", "heard", "unheard") {
    "here" => tab.press("k")
    how => tab.store(:unsent, "layout", json.encode(changed), is_heard: how == "heard")
  }

  wait(1s)
  expect messages(tab) == ["The book changed while it was being fitted. Try again."]
  expect saved_layout(tab) == changed and tab.is_enabled("Fit the book")
}

test "it fits the newest save, even one that this tab hasn't heard of" {
  tab = open_tab("/")
  var theirs = first_draft()
  theirs.set_allowance(26)
  tab.store(:unsent, "layout", json.encode(theirs), is_heard: false)
  expect expect_fitted(tab, theirs) == 9
}

test "a drag that's begun while it works is called off when it succeeds" {
  tab = open_tab("/")
  tab.click("Fit the book")
  start_drag(tab, (3300, 4000), (15_000, 4000))
  expect tab.is_visible(working)
  wait(1s)
  tab.pointer_up()
  expect tab.is_visible("Ready for the printer")
}
