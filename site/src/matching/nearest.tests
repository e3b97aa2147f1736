test "the first to ask gets the nearest rider, even if that strands the second" {
  pool = Pool { rider_count: 2, pickups: [[90, 60], [none, 70]] }
  expect plan(pool) == [some(1), none]
}

test "a later passenger gets the nearest of the riders who are left" {
  pool = Pool { rider_count: 3, pickups: [[10, 20, 30], [5, 400, 300]] }
  expect plan(pool) == [some(0), some(2)]
}

test "nobody is matched when there are no riders" {
  expect plan(Pool { rider_count: 0, pickups: [[], []] }) == [none, none]
}
