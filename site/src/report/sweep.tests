fn trial(window: Int, completed: Int, without_waiting: Int) -> Trial {
  Trial { settings: Settings { radius: 1000, window }, completed, without_waiting }
}

test "the most trips and the greatest gain from waiting needn't be the same setting" {
  trials = [
    trial(5, 1195, 1200), trial(20, 1050, 1000), trial(30, 1020, 1000), trial(60, 900, 1000),
  ]
  expect most_trips(trials) == trials[0]
  expect best_wait(trials) == trials[1] and worst_wait(trials) == trials[3]
}

test "a gain of under two percent isn't reported" {
  expect best_wait([trial(5, 1019, 1000)]) is none
  expect best_wait([trial(5, 1020, 1000)]) is not none
  expect best_wait([trial(5, 0, 0)]) is none and worst_wait([trial(1, 7, 7)]) is none
}
