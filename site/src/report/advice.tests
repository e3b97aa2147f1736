import ../dispatch/policy { no_limit }
import ../testing/samples { downpours, usual }
import ./measures { Figures }

fn at(radius: Int, window: Int) -> Settings { Settings { radius, window } }

test "over ten downpours, a tighter limit on the wait gets a smaller radius, and then no setting" {
  set_time_limit(120s)
  evenings = downpours(10)
  expect Advice.of(evenings, :any_wait) == :recommended(at(1500, 1), [at(1500, 10), at(1500, 5)])
  expect Advice.of(evenings, :seconds(103)) == :recommended(at(1500, 1), [at(1500, 5)])
  expect Advice.of(evenings, :seconds(102)) == :recommended(at(1000, 1), [at(1000, 5)])
  expect Advice.of(evenings, :seconds(32)) == :none_within_limit
  expect Advice.of(evenings, :seconds(Size.largest())) == Advice.of(evenings, :any_wait)
  expect Advice.of(evenings[..4], :any_wait) == :too_few_evenings
  expect Advice.of(evenings[..5], :any_wait) is :recommended(_, _)
  expect Advice.of([], :seconds(0)) == :too_few_evenings
}

// Evenings with whatever trips and wait `outcome` gives for an evening's position and a setting.
fn made_up(count: Int, outcome: fn(Int, Settings) -> (Int, Int)) -> List<Results> {
  List.filled_by(count, position => Results {
    scenario: usual,
    runs: Map.of(offered, settings => {
      (trips, wait) = outcome(position, settings)
      (:pooled(settings), Figures { trips, cancellations: 0, empty_km: 0, wait })
    }),
  })
}

test "ties go to the shorter pool time, and only then to the smaller radius" {
  tied = [at(400, 20), at(700, 10), at(2000, 5), at(no_limit, 5)]
  evenings = made_up(5, (_, settings) => (if tied.has(settings) { 9 } else { 8 }, 60))
  expect Advice.of(evenings, :any_wait)
    == :recommended(at(2000, 5), [at(no_limit, 5), at(700, 10), at(400, 20)])
}

test "a mean wait may equal the limit, but not pass it by a twentieth of a second" {
  evenings = made_up(20, (position, settings) => {
    if settings == at(700, 5) {
      return (9, if position == 0 { 61 } else { 60 })
    }

    if settings == at(700, 10) { (8, 60) } else { (7, 99) }
  })

  expect Advice.of(evenings, :seconds(60)) == :recommended(at(700, 10), [])
  expect Advice.of(evenings, :seconds(61)) == :recommended(at(700, 5), [])
  expect Advice.of(evenings, :seconds(59)) == :none_within_limit
}

test "the longest limit that can be typed allows any wait, over a whole year" {
  evenings = made_up(365, (_, settings) => (if settings == at(700, 5) { 9 } else { 8 }, 60))
  expect Advice.of(evenings, :seconds(Size.largest())) == :recommended(at(700, 5), [])
}

test "a limit is whole seconds, or empty" {
  expect Limit.read("") == some(:any_wait) and Limit.read(" ") == some(:any_wait)
  expect Limit.read("0") == some(:seconds(0)) and Limit.read(" 103 ") == some(:seconds(103))
  expect Limit.read("99999999999999999999999") is some(:seconds(_))
  for typed in ["1:30", "-5", "+5", "102.5", "1e2", "90 s", "1 0", "soon"] {
    expect Limit.read(typed) is none
  }
}
