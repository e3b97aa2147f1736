import ../dispatch/comparison { Comparison }
import ../dispatch/policy { Settings }
import ./samples { study_of }

const monsoon = Scenario { storm: :monsoon, fleet_size: 220, day: 363 }

test "a study goes on round the year's end" {
  set_time_limit(120s)
  evenings = study_of(monsoon, 5).evenings
  expect evenings.map(results => results.scenario)
    == [363, 364, 365, 1, 2].map(day => Scenario { ..monsoon, day })
  expect evenings.map(results => results.under(:pooled(Settings { radius: 1000, window: 5 })).trips)
    == [1408, 1422, 1452, 1417, 1486]
}

test "an evening isn't in the study until all fifty of its runs are" {
  set_time_limit(120s)
  var study = Study(monsoon, 2), sizes = List<Int>()
  while not study.is_finished() {
    study = study.advanced()
    sizes.push(study.evenings.size)
    expect study.evenings.all(results => results.runs.size == 50)
  }

  expect sizes == List.filled(9, 0) + List.filled(10, 1) + [2]
}

test "every figure is of the run that the console has for that day and setting" {
  set_time_limit(120s)
  results = study_of(monsoon, 2).evenings[1]
  city = Frozen.of(City())
  console = Comparison(city, Evening(city, Scenario { ..monsoon, day: 364 }), offered[0])
  expect results.under(:nearest_rider) == Figures.at_end(console.nearest)
  for settings in offered {
    expect results.under(:pooled(settings)) == Figures.at_end(console.retuned(settings).pooled)
  }
}
