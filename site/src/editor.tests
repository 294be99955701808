// Steps and questions that the page tests share.
import json
import test_tabs { BrowserTab, css, open_blank_tab }
import ./rules/samples { laid }
import ./rules/spread { Orientation }

// Opens the page with these spreads saved, at 1:20,000. Their ids count from 1.
pub fn open_with(spreads: [(Int, Int, Orientation)]) -> BrowserTab {
  tab = open_blank_tab()
  tab.store(:local, "layout", json.encode(laid(spreads)))
  tab.visit("/")
  tab
}

// The x, y, width and height of a <rect>.
pub fn rectangle(tab: BrowserTab, selector: Str) -> List<Int> {
  ["x", "y", "width", "height"].map(
    name => tab.attribute(css(selector), name)?.to_int() else panic("no {name}")
  )
}
