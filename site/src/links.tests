// The address holds the experiment.
import test_tabs { open_tab }
import ./testing/page { open_at, run_for, sliders_on, text_of, weather_on }

with test_tabs

test "the address keeps the experiment through a reload" {
  tab = open_at(0)
  tab.click("Monsoon")
  tab.click("Another day")
  tab.type("Fleet", "1")
  tab.type("Pickup radius", "6")
  tab.type("Pool requests for", "3")
  verdict = text_of(tab, ".verdict")
  tab.reload()
  expect sliders_on(tab) == "No limit|20 s|100 riders" and tab.value("Day") == "2"
  expect weather_on(tab) == "Monsoon"
  expect text_of(tab, ".verdict") == verdict
}

test "the address follows a change of evening alone" {
  tab = open_at(0)
  tab.click("Shower")
  expect tab.address().ends_with("?weather=shower&riders=160&day=1&radius=2000&pool=10")
}

test "a damaged link gives the usual value for each part that makes no sense" {
  tab = open_tab("/?weather=snow&riders=99999999999999999999&day=-4&radius=700&pool=0")
  expect sliders_on(tab) == "700 m|10 s|160 riders" and tab.value("Day") == "1"
  expect weather_on(tab) == "Downpour"
}

test "a link can choose no limit and no wait, which the page puts in words" {
  set_time_limit(300s)
  tab = open_at(0, link: "/?radius=50000&pool=1")
  expect sliders_on(tab) == "No limit|No wait|160 riders"
  expect text_of(tab, ".pooled .rule") == "Solved every second, however far"
  expect text_of(tab, ".verdict").ends_with("1,102 against 859.")

  tab.click("Over many evenings")
  tab.click("5 evenings")
  run_for(tab, 5)
  expect text_of(tab, ".day-by-day h3") == "Day by day: no radius, no wait"
  expect text_of(tab, ".standing").ends_with("better on 0 evenings, worse on 0 and tied on 5.")
}
