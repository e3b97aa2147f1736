// A quick second press never acts on a control that the first press moved under it.
import test_tabs { BrowserTab, css, wait }
import ./hand {
  Screen, experiment_on, half_desk, middle_of, open_on, open_with_study, phone, press_on,
  right_end_of, scroll_down, scrolled, tablet,
}
import ./page { text_of }

with test_tabs

fn press_twice_at_foot(tab: BrowserTab, screen: Screen, target: Str, gap: Duration) {
  scroll_down(tab, 9000.0)
  spot = middle_of(tab, target)
  press_on(tab, screen, spot)
  wait(gap)
  press_on(tab, screen, spot)
}

test "two presses on Watch do what one does, and Fleet can be set a second later" {
  set_time_limit(300s)
  screen = each(half_desk, tablet)
  tab = open_with_study(screen, 5)
  for gap in [200ms, 450ms, 500ms] {
    tab.type("Day", "1")
    tab.press("enter")
    press_twice_at_foot(tab, screen, "Watch day 5", gap)
    expect experiment_on(tab)
      == "Day 5|17:10:00|2.0 km|10 s|Downpour|160 riders"
        + "|Downpour, 160 riders. 5 of 5 evenings finished: days 1 to 5."
    expect text_of(tab, ".verdict").ends_with("1,195 against 822.")
    expect scrolled(tab) == 0.0 and tab.count(css(".story")) == 0 and tab.is_focused("Play")
    wait(1s)
  }

  press_on(tab, screen, right_end_of(tab, "Fleet"))
  expect text_of(tab, ".slider b") == "2.0 km|10 s|240 riders"
}

test "two presses on a passenger's number do what one does" {
  set_time_limit(300s)
  screen = each(half_desk, tablet, phone)
  tab = open_on(screen)
  tab.click("Every passenger")
  for (number, asks_at) in [(9, 37), (10, 43)] {
    wait(1s)
    press_twice_at_foot(tab, screen, "Follow passenger {number}", 200ms)
    expect text_of(tab, ".story b") == "Passenger #{number}|Passenger #{number}"
    expect text_of(tab, ".slider b") == "2.0 km|10 s|160 riders"
    expect tab.is_visible("Pause") and tab.attribute("10×", "aria-pressed") == "true"

    // It has played for a fifth of a second.
    expect "17:00:{asks_at}" < text_of(tab, ".clock b") <= "17:00:{asks_at + 2}"
    tab.press_in("Pause", "enter")
  }
}
