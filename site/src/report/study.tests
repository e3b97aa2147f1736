import ../dispatch/comparison { Comparison }
import ../testing/samples { finished, pooled, study_of }

const monsoon = Scenario { storm: :monsoon, fleet_size: 220, day: 363 }

test "a study goes on round the year's end" {
  set_time_limit(120s)
  evenings = study_of(monsoon, 5).evenings
  expect evenings.map(results => results.scenario)
    == [363, 364, 365, 1, 2].map(day => Scenario { ..monsoon, day })
  expect evenings.map(results => results.under(pooled(1000, 5)).trips)
    == [1408, 1422, 1452, 1417, 1486]
}

test "an evening isn't in the study until all fifty of its runs are" {
  set_time_limit(120s)
  var study = Study(monsoon, 2), sizes = List<Int>()
  while not study.is_finished() {
    study = study.advanced()
    sizes.push(study.evenings.size)
    expect study.evenings.all(results => results.runs.size == 50)
  }

  expect sizes == List.filled(9, 0) + List.filled(10, 1) + [2]
}

test "every figure is of the run that the console has for that day and setting" {
  set_time_limit(120s)
  results = study_of(monsoon, 2).evenings[1]
  city = Frozen.of(City())
  console = Comparison(city, Evening(city, Scenario { ..monsoon, day: 364 }), offered[0])
  expect results.under(:nearest_rider) == Figures.at_end(console.nearest)
  for settings in offered {
    expect results.under(:pooled(settings)) == Figures.at_end(console.retuned(settings).pooled)
  }
}

fn after_steps(take study: Study, steps: Int) -> Study {
  for _ in 0..steps { study = study.advanced() }

  study
}

test "added evenings are those of one run, wherever the study had stopped" {
  set_time_limit(120s)
  (steps, next_day, length) = each((4, 363, 3), (10, 364, 2), (19, 364, 2))
  stopped = after_steps(Study(monsoon, 5), steps)
  expect finished(stopped.extended(next_day, length)).evenings == study_of(monsoon, 3).evenings
}

test "none of an unfinished evening's runs get into the day that's added in its place" {
  set_time_limit(120s)
  added = finished(after_steps(Study(monsoon, 5), 15).extended(101, 1))
  expect added.days == [363, 101]
  expect added.evenings[1] == study_of(Scenario { ..monsoon, day: 101 }, 1).evenings[0]
}

test "a day that has finished is left out, and one that was only planned isn't" {
  set_time_limit(120s)
  stopped = after_steps(Study(monsoon, 5), 25)
  around = stopped.extended(361, 6)
  expect around.days == [363, 364, 361, 362, 365, 1] and around.left_out == [363, 364]

  nothing_new = stopped.extended(363, 2)
  expect nothing_new.is_finished() and nothing_new.evenings == stopped.evenings
  expect nothing_new.extended(365, 1).left_out.is_empty()
}
