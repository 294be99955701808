import test_tabs { open_tab, role }
import ../editor { choose }

with test_tabs

test "Legend and keys explains what the page doesn't make plain" {
  tab = open_tab("/")
  choose(tab, "Legend and keys")
  for words in [
    "the line shows through the name",
    "Fit the book makes it ready",
    "Pin keeps",
    "Unpin",
    "“Only here” is",
    "Spare",
    "off the sheet, at the worst edge. That’s only a warning",
    "once it has gone 10 pixels",
    "Tab stops on one frame",
    "whatever you last clicked",
    "pinch anywhere on the map",
  ] {
    expect tab.has_text(role(:dialog), words)
  }
}
