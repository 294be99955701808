import test_tabs { BrowserTab, css, open_tab }
import ../editor { open_with, proof_of, rectangle, selected_pages }
import ../land/first_draft { first_draft }
import ../rules/ground { Area }
import ../rules/model
import ../rules/spread { Format }

with test_tabs

test "the selected spread's proof follows it, and its buttons turn and remove it" {
  // Kittering is 94 m east of the center, and 575 m south.
  tab = open_with([(5000, 7000, :upright)])
  tab.press("n")
  expect tab.attribute(css(".proof > svg"), "viewBox") == "2900 5520 4200 2960"
  expect tab.texts(css(".contents")) == ["No village or junction"]
  tab.click("Turn")
  expect tab.attribute(css(".proof > svg"), "viewBox") == "3520 4900 2960 4200"
  expect rectangle(tab, ".swallowed") == [3520, 6880, 2960, 240]
  expect tab.texts(css(".contents")) == ["Kittering"]
  tab.click("Remove")
  expect tab.is_visible("The book is empty. Add a spread to begin.")
}

test "the proofs are in walking order, and each leads back to its frame" {
  tab = open_with([(5200, 6800, :upright), (5000, 4000, :upright)])
  tab.click("Proofs")
  expect tab.texts(css("figure .folio")) == ["2", "3", "4", "5"]
  expect tab.texts(css("figure .arrow")) == ["4", "2"]
  expect tab.texts(css("figure .contents")) == ["Port Ansel, Wreckers’ Stile", "Kittering"]
  tab.click("Find pages 4–5 on the map")
  expect selected_pages(tab) == "Pages 4–5, upright" and tab.is_focused(css("#spread-1"))
}

fn expect_proof(
  tab: BrowserTab,
  proof: Str,
  walked: model.Atlas,
  frame: Area,
  arrows: [model.Arrow],
) {
  names = route.places.filter(place => frame.has(place.point)).map(place => place.name)
  lost = names.filter(name => walked.lost.has(name))
  for part in ["#landscape", "#trail"] { expect tab.count(css("{proof} use[href='{part}']")) == 1 }

  expect tab.texts(css("{proof} .place text")) == names
  expect tab.texts(css("{proof} .lost text")) == lost
  expect tab.count(css("{proof} .mark")) == names.size
  expect tab.count(css("{proof} .lost .mark")) == lost.size
  expect tab.count(css("{proof} .gap")) == walked.gaps.size
  expect tab.texts(css("{proof} .arrow")) == arrows.map(arrow => "{arrow.page}")
  expect tab.texts(css("{proof} .over-gap"))
    == arrows.filter(arrow => arrow.is_red).map(arrow => "{arrow.page}")
}

test "each proof, large or small, has its places and arrows, and is red where the map is" {
  set_time_limit(120s)
  format = Format { ..first_draft().format, scale: each(25, 29) }
  walked = model.atlas(first_draft().spreads, format)
  expect walked.arrows.any(arrows => arrows.any(arrow => arrow.is_red))

  tab = open_tab("/")
  tab.type("Scale", "{format.scale}")
  tab.click("Proofs")
  for index, spread in walked.spreads {
    tab.press("n")
    (frame, outer) = (spread.frame(format), walked.arrows[index])
    large = proof_of(2 * index + 2)
    expect_proof(tab, large, walked, frame, outer + walked.strip_arrows[index])
    expect_proof(tab, ".selection .proof", walked, frame, outer)
  }
}

test "an empty book has no proofs" {
  tab = open_with([])
  tab.click("Proofs")
  expect tab.is_visible("There are no spreads to print yet.")
}

test "a proof prints at its true size, with none of the controls" {
  tab = open_with([(5000, 4000, :upright), (5000, 7000, :sideways)])
  tab.click("Proofs")
  expect tab.is_visible("To mend")
  tab.set_printing(true)
  expect not tab.is_visible("To mend")
  sizes = tab.bounding_boxes(css("figure .proof")).map(box => (in_mm(box.width), in_mm(box.height)))
  expect sizes == [(210.0, 148.0), (148.0, 210.0)]
}

// Each figure starts a sheet, so anything above its top is printed on the sheet before.
test "in print, each proof has room above it for its outline" {
  tab = open_with([(5000, 4000, :upright), (5000, 7000, :sideways), (5000, 10_000, :sideways)])
  tab.click("Proofs")
  tab.set_printing(true)
  sheets = tab.bounding_boxes(css("figure"))
  for i, proof in tab.bounding_boxes(css("figure .proof")) {
    expect in_mm(proof.y - sheets[i].y) >= 1.0
  }
}

fn in_mm(pixels: F64) -> F64 { (pixels * 25.4 / 96.0).round() }
