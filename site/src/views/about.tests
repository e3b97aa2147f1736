import test_tabs { css }
import ../testing/page { open_at, text_of }

with test_tabs

test "How it works gives the model's figures, and closes again" {
  tab = open_at(0)
  tab.click("How it works")
  expect text_of(tab, "dialog").contains("18 people a minute ask for trips of 700 m to 2.4 km")
  expect text_of(tab, "dialog").contains("riders do 29 km/h")
  tab.press("escape")
  expect tab.count(css("dialog")) == 0
}
