import test_tabs { open_tab }

with test_tabs

test "clicking and typing at random never breaks the page" {
  set_time_limit(300s)
  tab = open_tab("/?riders=80")
  tab.set_frame_rate(2)
  tab.run_random_steps(40)
}
