import test_tabs { BrowserTab, css, wait }
import ../state/background { Background }
import ../testing/page {
  FakeBackground, cell_of, choose_baseline, choose_measure, chosen_cell_on, open_at, run_for,
  text_of,
}
import ../testing/recount { completed_by }
import ../testing/samples { pooled, run_of, usual }
import ../world/evening { Scenario }

with test_tabs

fn trips(radius: Int, window: Int) -> Int {
  completed_by(run_of(usual, pooled(radius, window)), 3600)
}

test "a cell has its setting's trips against either baseline, and picking it applies it" {
  set_time_limit(120s)
  tab = open_at(3600)
  expect tab.is_visible("Running the evening again…")
  wait(1s)
  expect tab.count(css(".cell")) == 49 and not tab.is_visible("Running the evening again…")

  count = trips(700, 45)
  tab.click("700 m, 45 s: {count} trips")
  expect text_of(tab, ".dispatch .slider b") == "700 m|45 s"
  expect text_of(tab, ".pooled .completed dt + dd") == count.with_commas()
  expect text_of(tab, ".cell[aria-pressed=true] b") == count.with_commas()
  expect text_of(tab, ".cell[aria-pressed=true] small") == "−{trips(700, 1) - count}"
  expect tab.count(css(".cell[aria-pressed=true] .worse")) == 1

  choose_baseline(tab, "Nearest rider")
  nearest = completed_by(run_of(usual, :nearest_rider), 3600)
  expect text_of(tab, ".cell[aria-pressed=true] small") == "+{count - nearest}"
  expect tab.count(css(".cell[aria-pressed=true] .worse")) == 0
}

test "the findings name the cells that stand out" {
  set_time_limit(120s)
  tab = open_at(3600)
  wait(1s)
  counts = tab.texts(css(".cell b")).filter_map(text => text.replace(",", "").to_int())
  gains = List.filled_by(49, cell => counts[cell] - counts[cell - cell % 7])

  tab.click(css(".helps button"))
  expect text_of(tab, ".cell[aria-pressed=true] small") == "+{gains.max() else 0}"
  expect text_of(tab, ".helps p").starts_with("That completes {gains.max() else 0} more trips than")
  tab.click(css(".hurts button"))
  expect text_of(tab, ".cell[aria-pressed=true] small") == "−{-(gains.min() else 0)}"
  tab.click(css(".best button"))
  expect text_of(tab, ".cell[aria-pressed=true] b") == (counts.max() else 0).with_commas()
  lead = (counts.max() else 0) - completed_by(run_of(usual, :nearest_rider), 3600)
  expect text_of(tab, ".best p") == "That completes {lead} more trips than nearest rider."
}

test "another evening clears the old cells at once, and a dry one gains nothing by waiting" {
  set_time_limit(120s)
  tab = open_at(0)
  wait(1s)
  tab.click("Monsoon")
  expect tab.count(css(".cell")) == 0
  wait(200ms)
  tab.click("Dry")
  wait(1s)
  expect tab.count(css(".cell")) == 49 and tab.is_visible("Waiting doesn't help this evening")
}

const shower_link = "/?weather=shower&riders=100&day=9&radius=1000&pool=20"

// Checks the cell of 1 km and 20 s against both baselines.
fn expect_cell_of(tab: BrowserTab, scenario: Scenario) {
  [count, no_wait, nearest] = [pooled(1000, 20), pooled(1000, 1), :nearest_rider].map(
    policy => completed_by(run_of(scenario, policy), 3600)
  ) else panic("there are three")
  expect text_of(tab, ".cell[aria-pressed=true] b") == count.with_commas()
  choose_baseline(tab, "Same radius, no wait")
  expect text_of(tab, ".cell[aria-pressed=true] small") == words.signed(count - no_wait)
  choose_baseline(tab, "Nearest rider")
  expect text_of(tab, ".cell[aria-pressed=true] small") == words.signed(count - nearest)
}

test "the cells are of the weather, fleet and day on the maps, from a link or from the controls" {
  set_time_limit(120s)
  tab = open_at(0, link: shower_link)
  wait(1s)
  expect_cell_of(tab, Scenario { storm: :shower, fleet_size: 100, day: 9 })

  tab.type("Fleet", "0")
  wait(1s)
  expect_cell_of(tab, Scenario { storm: :shower, fleet_size: 80, day: 9 })

  tab.click("Another day")
  wait(1s)
  expect_cell_of(tab, Scenario { storm: :shower, fleet_size: 80, day: 10 })
}

test "the page fills the cells itself if no worker can be started"
    with Background = FakeBackground { has_worker: false } {
  set_time_limit(120s)
  tab = open_at(0, link: shower_link)
  wait(1s)
  expect Background.allows_worker.calls.size == 7 and tab.count(css(".cell")) == 49
  expect_cell_of(tab, Scenario { storm: :shower, fleet_size: 100, day: 9 })
}

test "a row that's being worked out when the evening changes is never shown" {
  set_time_limit(120s)
  tab = open_at(0, link: shower_link)

  // Here a worker takes 10 ms. So the third row, which has the chosen cell, is under way.
  wait(425ms)
  expect tab.count(css(".cell")) == 14
  tab.click("Another day")
  wait(300ms)
  expect tab.count(css(".cell")) == 0
  wait(1s)
  expect tab.count(css(".cell")) == 49
  expect_cell_of(tab, Scenario { storm: :shower, fleet_size: 100, day: 10 })
}

// The heading and the first sentence of a finding.
fn finding(tab: BrowserTab, kind: Str) -> Text {
  "{text_of(tab, ".{kind} h3")}|{text_of(tab, ".{kind} p").cut('.').0}"
}

test "the heat map's baseline and a study's are chosen apart, and the findings have neither" {
  set_time_limit(300s)
  tab = open_at(0)
  wait(1s)
  expect chosen_cell_on(tab) == "1,168|+10"
  findings = text_of(tab, ".findings")
  choose_baseline(tab, "Nearest rider")
  expect chosen_cell_on(tab) == "1,168|+309" and text_of(tab, ".findings") == findings
  expect finding(tab, "helps")
    == "Waiting helps most: no radius, 30 s|That completes 40 more trips than solving every second"
  expect finding(tab, "hurts")
    == "Waiting hurts most: 700 m, 60 s|That completes 198 fewer trips than solving every second"

  tab.click("Over many evenings")
  tab.click("5 evenings")
  run_for(tab, 5)
  expect text_of(tab, ".baseline [aria-pressed=true]") == "Same radius, no wait"
  expect chosen_cell_on(tab) == "1,183.6|+6.0"
  choose_measure(tab, "Empty driving")
  tab.click("When does waiting help?")
  expect chosen_cell_on(tab) == "1,168|+309"

  choose_baseline(tab, "Same radius, no wait")
  tab.click("Over many evenings")
  choose_baseline(tab, "Nearest rider")
  tab.click("When does waiting help?")
  expect chosen_cell_on(tab) == "1,168|+10"
}

test "on some evenings, a setting that waits has the most trips of all" {
  set_time_limit(120s)
  tab = open_at(0, link: "/?weather=monsoon&riders=80&day=18&radius=1000&pool=5")
  wait(1s)
  expect text_of(tab, ".verdict").ends_with("726 against 320.") and chosen_cell_on(tab) == "726|+16"
  expect text_of(tab, ".helps h3, .best h3")
    == "Waiting helps most: 1.0 km, 5 s|Most trips of all: 1.0 km, 5 s"
  expect finding(tab, "hurts")
    == "Waiting hurts most: 400 m, 60 s|That completes 97 fewer trips than solving every second"
  at_once = tab.texts(css(".cell[aria-label*='no wait'] b")).filter_map(text => text.to_int())
  expect at_once.size == 7 and at_once.max() == 710
  expect tab.texts(cell_of("1.0 km, no wait", "b")) == ["710"]
}
