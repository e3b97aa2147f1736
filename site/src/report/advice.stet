// Which setting a study recommends, given the longest wait that the analyst will accept.
import ../dispatch/policy { Settings, offered }
import ./standing { Standing, fewest_to_judge, times_ahead, total }
import ./study { Results }

pub type Limit = any_wait | seconds(Size)

// This is none for anything but whole seconds, or nothing at all.
pub fn Limit.read(typed: Str) -> Limit? {
  if typed.is_blank() { return :any_wait }
  :seconds(try typed.trim().bytes.parse_size_clamped())
}

pub type Advice =
  | too_few_evenings
  | none_within_limit
  | recommended(best: Settings, about_as_good: List<Settings>)

spec fn trips(evenings: [Results], settings: Settings) -> Int {
  evenings.sum(results => results.under(:pooled(settings)).trips)
}

// The setting's exact mean wait is at most the limit.
spec fn meets(evenings: [Results], limit: Limit, settings: Settings) -> Bool {
  :seconds(longest) = limit else return true
  evenings.sum(results => results.under(:pooled(settings)).wait) <= longest * evenings.size
}

spec fn is_allowed(evenings: [Results], limit: Limit, settings: Settings) -> Bool {
  offered.has(settings) and meets(evenings, limit, settings)
}

// More trips come first, then the shorter pool time, and then the smaller radius.
spec fn comes_before(evenings: [Results], one: Settings, other: Settings) -> Bool {
  if trips(evenings, one) != trips(evenings, other) {
    return trips(evenings, one) > trips(evenings, other)
  }

  if one.window != other.window { one.window < other.window } else { one.radius < other.radius }
}

spec fn are_ranked(evenings: [Results], listed: [Settings]) -> Bool {
  every later in 0..listed.size {
    every earlier in 0..later { not comes_before(evenings, listed[later], listed[earlier]) }
  }
}

spec fn steadily_beats(evenings: [Results], one: Settings, other: Settings) -> Bool {
  times_ahead(evenings, :pooled(one), :pooled(other), :trips) * 10 >= evenings.size * 9
}

pub fn Advice.of(evenings: [Results], limit: Limit) -> Advice {
  claim (result is :too_few_evenings) == (evenings.size < 5)
  claim if result is :none_within_limit {
    every settings in offered { not is_allowed(evenings, limit, settings) }
  }

  // The analyst is never told to break their limit, or to pass up trips that were within it.
  claim if result is :recommended(best, _) {
    is_allowed(evenings, limit, best) and every other in offered {
      if is_allowed(evenings, limit, other) {
        trips(evenings, other) <= trips(evenings, best) and not comes_before(evenings, other, best)
      }
    }
  }

  claim if result is :recommended(best, others) {
    every other: Settings {
      others.has(other)
        == (other != best
          and is_allowed(evenings, limit, other)
          and not steadily_beats(evenings, best, other))
    }
  }

  claim if result is :recommended(_, others) { are_ranked(evenings, others) }

  if evenings.size < fewest_to_judge { return :too_few_evenings }
  ranked = rank(evenings, within(evenings, limit))
  best = ranked.first() else return :none_within_limit
  :recommended(best, keeping_up(evenings, ranked, best))
}

fn within(evenings: [Results], limit: Limit) -> List<Settings> {
  claim every settings: Settings {
    result.has(settings) == is_allowed(evenings, limit, settings)
  }

  offered.filter(settings => is_within(evenings, limit, settings))
}

fn is_within(evenings: [Results], limit: Limit, settings: Settings) -> Bool {
  claim result == meets(evenings, limit, settings)

  :seconds(longest) = limit else return true
  total(evenings, :pooled(settings), :wait) <= i128(longest) * evenings.size
}

fn rank(evenings: [Results], choices: [Settings]) -> List<Settings> {
  claim every settings: Settings { result.has(settings) == choices.has(settings) }
  claim are_ranked(evenings, result)

  choices.sorted_by(it => (-total_trips(evenings, it), it.window, it.radius))
}

fn total_trips(evenings: [Results], settings: Settings) -> Int {
  claim result == trips(evenings, settings)

  total(evenings, :pooled(settings), :trips)
}

fn keeping_up(evenings: [Results], ranked: [Settings], best: Settings) -> List<Settings> {
  proved require evenings.size >= 5, are_ranked(evenings, ranked)
  claim are_ranked(evenings, result)
  claim every other: Settings {
    result.has(other)
      == (other != best and ranked.has(other) and not steadily_beats(evenings, best, other))
  }

  ranked.filter(other => other != best and keeps_up(evenings, other, best))
}

fn keeps_up(evenings: [Results], settings: Settings, best: Settings) -> Bool {
  claim if evenings.size >= 5 { result == not steadily_beats(evenings, best, settings) }

  Standing.of(evenings, :pooled(best), :pooled(settings), :trips).mark() != some(:better)
}
