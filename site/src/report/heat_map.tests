fn cell(window: Int, completed: Int, without_waiting: Int) -> Cell {
  Cell { settings: Settings { radius: 1000, window }, completed, without_waiting }
}

test "the most trips and the greatest gain from waiting needn't be the same setting" {
  cells = [cell(5, 1195, 1200), cell(20, 1050, 1000), cell(30, 1020, 1000), cell(60, 900, 1000)]
  expect most_trips(cells) == cells[0]
  expect best_wait(cells) == cells[1] and worst_wait(cells) == cells[3]
}

test "a gain of under two percent isn't reported" {
  expect best_wait([cell(5, 1019, 1000)]) is none
  expect best_wait([cell(5, 1020, 1000)]) is not none
  expect best_wait([cell(5, 0, 0)]) is none and worst_wait([cell(1, 7, 7)]) is none
}
