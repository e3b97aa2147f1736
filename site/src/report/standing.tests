import ../dispatch/policy { no_limit, no_wait }
import ../testing/samples { downpours, pooled }

// A setting's total, that less the total of the same radius with no wait, and how the two stand.
fn against_no_wait(
  evenings: [Results],
  radius: Int,
  window: Int,
  measure: Measure,
) -> (Int, Int, Standing) {
  (ours, theirs) = (pooled(radius, window), pooled(radius, no_wait))
  sum = total(evenings, ours, measure)
  (sum, sum - total(evenings, theirs, measure), Standing.of(evenings, ours, theirs, measure))
}

fn of_ten(better: Int, worse: Int) -> Standing { Standing { evenings: 10, better, worse } }

test "over ten downpours, a wait is totaled and stands against no wait, on every measure" {
  set_time_limit(120s)
  evenings = downpours(10)
  expect against_no_wait(evenings, 2000, 10, :trips) == (11_746, 20, of_ten(8, 2))
  expect against_no_wait(evenings, 3000, 20, :trips) is (11_446, 75, Standing { better: 9, .. })
  expect against_no_wait(evenings, 700, 1, :trips) is (_, 0, Standing { better: 0, worse: 0, .. })
  expect against_no_wait(evenings, no_limit, 30, :cancellations) == (1353, -330, of_ten(9, 0))
  expect against_no_wait(evenings, 1500, 10, :empty_km) is (7605, -274, _)
  expect against_no_wait(evenings, 1000, 5, :wait) == (745, 20, of_ten(0, 8))
}

test "over twenty downpours the usual wait loses trips, and wider radii mostly gain by waiting" {
  set_time_limit(120s)
  evenings = downpours(20)
  expect against_no_wait(evenings, 2000, 10, :trips).1 == -45
  expect against_no_wait(evenings, no_limit, 5, :trips).2.better == 18
  expect against_no_wait(evenings, 3000, 20, :trips).2.better == 17
}

test "a mark takes nine tenths of the evenings, however many have finished" {
  (evenings, enough) = each((5, 5), (9, 9), (10, 9), (11, 10), (19, 18), (20, 18))
  expect Standing { evenings, better: enough, worse: evenings - enough }.mark() == some(:better)
  expect Standing { evenings, better: evenings - enough, worse: enough }.mark() == some(:worse)

  // The rest are ties, which count for neither.
  expect Standing { evenings, better: enough - 1, worse: 0 }.mark() is none
  expect Standing { evenings, better: 0, worse: enough - 1 }.mark() is none
}

test "with fewer than five evenings there's no mark" {
  evenings = each(0..5)
  expect Standing { evenings, better: evenings, worse: 0 }.mark() is none
  expect Standing { evenings, better: 0, worse: evenings }.mark() is none
}
