import test_tabs { BrowserTab, css }
import ../dispatch/policy { Policy, no_limit }
import ../testing/page { clock_on, open_at, text_of }
import ../testing/recount { completed_by }
import ../testing/samples { pooled, run_of, usual }

with test_tabs

fn expect_verdict(tab: BrowserTab, scenario: Scenario, policy: Policy, word: Str) {
  nearest = completed_by(run_of(scenario, :nearest_rider), 3600)
  ours = completed_by(run_of(scenario, policy), 3600)
  expect text_of(tab, ".verdict")
    == "By 18:00 this completes {(ours - nearest).abs()} {word} trips than nearest rider: "
      + "{ours.with_commas()} against {nearest.with_commas()}."
  expect tab.count(css(".verdict.behind")) == if word == "fewer" { 1 } else { 0 }
}

test "the sliders replay the pooled side, and leave the clock and the other side alone" {
  tab = open_at(2400)
  expect_verdict(tab, usual, pooled(2000, 10), "more")
  expect text_of(tab, ".effect") == "Requests rise 45%, and speeds fall 25%."
  nearest = text_of(tab, ".nearest dd")

  tab.type("Pickup radius", "6")
  tab.type("Pool requests for", "4")
  expect text_of(tab, ".dispatch .slider b") == "No limit|30 s"
  expect tab.is_visible("Solved every 30 s, however far")
  expect_verdict(tab, usual, pooled(no_limit, 30), "more")
  expect text_of(tab, ".pooled .completed dt + dd")
    == "{completed_by(run_of(usual, pooled(no_limit, 30)), 2400)}"
  expect text_of(tab, ".nearest dd") == nearest and clock_on(tab) == "17:40:00"
}

test "another evening keeps the settings, and both sides get the same requests" {
  tab = open_at(3600)
  tab.type("Pickup radius", "0")
  tab.click("Dry")
  tab.type("Fleet", "6")
  tab.click("Another day")
  scenario = Scenario { storm: :dry, fleet_size: 200, day: 2 }
  expect_verdict(tab, scenario, pooled(400, 10), "fewer")
  expect tab.value("Day") == "2" and tab.is_visible("Dry all evening")

  requests = run_of(scenario, :nearest_rider).evening.requests.size.with_commas()
  expect text_of(tab, ".completed dd + dd") == "of {requests} requests|of {requests} requests"
}

test "a typed day is put on the maps and in the address, and keeps the clock" {
  tab = open_at(2400)
  tab.type("Day", "365")
  tab.press("enter")
  expect_verdict(tab, Scenario { ..usual, day: 365 }, pooled(2000, 10), "more")
  expect tab.address().contains("&day=365&") and clock_on(tab) == "17:40:00"

  // Leaving the field enters it too.
  tab.type("Day", "40")
  tab.click("Another day")
  expect tab.value("Day") == "41" and tab.address().contains("&day=41&")
}

test "anything but a day from 1 to 365 leaves the day as it was" {
  set_time_limit(120s)
  tab = open_at(0)
  tab.type("Day", "363")
  tab.press("enter")
  for typed in ["366", "0", "-4", "", "2.5", "1e2", "12th", "99999999999999999999"] {
    tab.type("Day", "")
    for key in typed.chars { tab.press("{key}") }

    expect tab.value("Day") == typed
    tab.press("enter")
    expect tab.value("Day") == "363" and tab.address().contains("&day=363&")
  }
}

test "the day after the last is the first" {
  tab = open_at(0, link: "/?day=365")
  tab.click("Another day")
  expect tab.value("Day") == "1"
}
