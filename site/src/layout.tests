// The page fits windows of every size.
import test_tabs { css, wait }
import ./testing/page { choose_baseline, choose_measure, open_at, open_evenings, run_for, text_of }

with test_tabs

test "every part fits a phone" {
  set_time_limit(120s)
  tab = open_at(2100)
  tab.resize(360, 780)
  wait(1s)
  for label in [
    "When does waiting help?",
    "Over many evenings",
    "Inside a pool",
    "Every passenger",
  ] {
    tab.click(label)
    expect not tab.overflows_horizontally(css("html"))
  }
}

test "a study's widest figures fit their cells, from a small phone to a desk" {
  set_time_limit(300s)
  tab = open_evenings()
  run_for(tab, 5)
  tab.click("Stop")
  choose_measure(tab, "Empty driving")
  choose_baseline(tab, "Nearest rider")
  expect text_of(tab, ".cell small").starts_with("−1,605.6") and tab.count(css(".cell .mark")) == 49
  for across in [320, 360, 540, 710, 810, 1110, 1310, 1440] {
    tab.resize(across, 800)
    expect not tab.overflows_horizontally(css("html"))
    cells = tab.bounding_boxes(css(".cell"))
    for part in ["b", "small", ".mark"] {
      for i, box in tab.bounding_boxes(css(".cell {part}")) {
        expect cells[i].x <= box.x and box.x + box.width <= cells[i].x + cells[i].width
        expect cells[i].y <= box.y and box.y + box.height <= cells[i].y + cells[i].height
      }
    }
  }
}
