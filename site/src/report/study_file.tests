import ../testing/samples { downpours, study_of }

test "the file of ten downpours has a header, and then a line for each run" {
  set_time_limit(120s)
  file = text(downpours(10))
  expect file.lines().size == 501
  expect file.starts_with("""
    weather,riders,day,policy,radius_m,pool_s,trips,cancellations,empty_km,wait_s
    downpour,160,1,nearest,,0,859,382,1596,177
    downpour,160,1,pooled,400,0,853,447,174,34
    """)
  expect file.ends_with("\ndownpour,160,10,pooled,,60,1049,226,598,108\n")
}

test "rows are in the study's order, and then by radius and by pool time" {
  set_time_limit(120s)
  var expected = List<Text>()
  for day in [365, 1] {
    expected.push("shower,80,{day},nearest,,0")
    for radius in ["400", "700", "1000", "1500", "2000", "3000", ""] {
      for pool in [0, 5, 10, 20, 30, 45, 60] {
        expected.push("shower,80,{day},pooled,{radius},{pool}")
      }
    }
  }

  file = text(study_of(Scenario { storm: :shower, fleet_size: 80, day: 365 }, 2).evenings)
  expect csv.rows(file, ',')[1..].map(cells => cells[..6].join(",")) == expected
}
