import test_tabs { BrowserTab, css }
import ../dispatch/policy { Policy, no_limit }
import ../page { completed_by, open_at, pooled, run_of, text_of, usual }

with test_tabs

fn expect_verdict(tab: BrowserTab, scenario: Scenario, policy: Policy, word: Str) {
  nearest = completed_by(run_of(scenario, :nearest_rider), 3600)
  ours = completed_by(run_of(scenario, policy), 3600)
  expect text_of(tab, ".verdict")
    == "By 18:00 this completes {(ours - nearest).abs()} {word} trips than nearest rider: "
      + "{ours.with_commas()} against {nearest.with_commas()}."
  expect tab.count(css(".verdict.behind")) == if word == "fewer" { 1 } else { 0 }
}

test "the sliders replay the pooled side, and leave the clock and the other side alone" {
  tab = open_at(2400)
  expect_verdict(tab, usual, pooled(2000, 10), "more")
  expect text_of(tab, ".effect") == "Requests rise 45%, and speeds fall 25%."
  nearest = text_of(tab, ".nearest dd")

  tab.type("Pickup radius", "6")
  tab.type("Pool requests for", "4")
  expect text_of(tab, ".dispatch .slider b") == "No limit|30 s"
  expect tab.is_visible("Solved every 30 s, however far")
  expect_verdict(tab, usual, pooled(no_limit, 30), "more")
  expect text_of(tab, ".pooled .completed dt + dd")
    == "{completed_by(run_of(usual, pooled(no_limit, 30)), 2400)}"
  expect text_of(tab, ".nearest dd") == nearest and text_of(tab, ".clock b") == "17:40:00"
}

test "another evening keeps the settings, and both sides get the same requests" {
  tab = open_at(3600)
  tab.type("Pickup radius", "0")
  tab.click("Dry")
  tab.type("Fleet", "6")
  tab.click("Another day")
  scenario = Scenario { storm: :dry, fleet_size: 200, day: 2 }
  expect_verdict(tab, scenario, pooled(400, 10), "fewer")
  expect tab.is_visible("Day 2") and tab.is_visible("Dry all evening")

  requests = run_of(scenario, :nearest_rider).evening.requests.size.with_commas()
  expect text_of(tab, ".completed dd + dd") == "of {requests} requests|of {requests} requests"
}
