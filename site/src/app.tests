import test_tabs { css, open_tab }

test "the trail is drawn from Port Ansel" with test_tabs {
  tab = open_tab("/")
  expect tab.attribute(css(".trail"), "d")?.starts_with("M4554 2744l") == true
}
