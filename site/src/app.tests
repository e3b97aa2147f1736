import test_tabs { css, open_tab }
import ./testing/page { clock_on, open_at, run_for, sliders_on, text_of }

with test_tabs

test "README.md's example: see the trap, and then choose a setting" {
  set_time_limit(300s)
  tab = open_at(2100)
  expect clock_on(tab) == "17:35:00"
  expect text_of(tab, ".nearest .fleet p") == "All 160 riders busy, but only 46 with a passenger"
  expect text_of(tab, ".pooled .fleet p") == "All 160 riders busy, and 105 with a passenger"
  expect text_of(tab, ".verdict")
    == "By 18:00 this completes 309 more trips than nearest rider: 1,168 against 859."

  tab.click("Over many evenings")
  run_for(tab, 10)
  expect text_of(tab, ".best h3") == "Recommended: 1.5 km, no wait"
  expect tab.texts(css(".best td:nth-child(2)")) is ["1,189.9", _, _, "102.9 s"]
  expect tab.texts(css(".best td:nth-child(3)")) is ["820.4", _, _, "193.8 s"]
  tab.click(css(".best button"))
  expect sliders_on(tab) == "1.5 km|No wait|160 riders"
}

test "clicking and typing at random never breaks the page" {
  set_time_limit(300s)
  tab = open_tab("/?riders=80")
  tab.set_frame_rate(2)
  tab.run_random_steps(40)
}
