// The record of every match that a policy makes. The maps and the figures are all read from it.
import ../world/streets { Corner }

pub data Leg { from: Corner, to: Corner, meters: Int, departs: Int, arrives: Int }
  where departs <= arrives

// `approach` is the empty ride. If the passenger cancels there's no trip, and the approach stops
// short, so `pickup_meters` and `pickup_seconds` keep what it was meant to be.
pub data Match {
  rider: Size,
  request: Size,
  pickup_meters: Int,
  pickup_seconds: Int,
  approach: Leg,
  trip: Leg?,
} where trip is not some(leg) or leg.departs == approach.arrives

pub fn Match.made_at(self) -> Int { @approach.departs }

pub fn Match.last_leg(self) -> Leg { @trip else @approach }

// The rider is tied up from when the match is made until just before this.
pub fn Match.ends_at(self) -> Int {
  // The ledger's claims go by these two times, so they have to cover both legs.
  claim @made_at() <= @approach.departs and @approach.arrives <= result
  claim if @trip is some(trip) { @made_at() <= trip.departs and trip.arrives <= result }

  @last_leg().arrives
}

// Where and when a rider's latest match leaves them.
pub data Rider { corner: Corner, free_at: Int }

pub type Ledger {
  pub readonly matches: List<Match>,
  pub readonly riders: List<Rider>,
  // For each request, the position of its match.
  pub readonly match_of: List<Size?>,
  pub readonly starts: ProofOnly<List<Corner>>,
}
  // No passenger is matched twice, and a rider's match ends before their next is made.
  claim every later in 0..@matches.size {
    every earlier in 0..later { are_apart(@matches[earlier], @matches[later]) }
  }
  claim every position, made in @matches {
    made.rider < @riders.size
      and made.ends_at() <= @riders[made.rider].free_at
      and made.request < @match_of.size
      and @match_of[made.request] == some(position)
  }
  claim every request, entry in @match_of {
    if entry is some(position) {
      position < @matches.size and @matches[position].request == request
    }
  }
  // Riders are moved, and kept busy, by their matches alone. Each ride starts where the last ended.
  claim @riders.size == @starts.size
  claim every id, rider in @riders { rider == left_by(@matches, id, @starts[id]) }
  claim every position, made in @matches {
    made.approach.from == left_by(@matches[..position], made.rider, @starts[made.rider]).corner
  }
  // The figures and the maps rely on this order to find what has happened so far.
  claim every later in 0..@matches.size {
    every earlier in 0..later { @matches[earlier].made_at() <= @matches[later].made_at() }
  }

// Where and when these matches leave a rider who began the hour at `start`.
pub spec fn left_by(matches: [Match], rider: Size, start: Corner) -> Rider {
  latest = matches.last() else return Rider { corner: start, free_at: 0 }
  if latest.rider != rider { return left_by(matches[..matches.size - 1], rider, start) }
  ridden = latest.trip else latest.approach
  Rider { corner: ridden.to, free_at: ridden.arrives }
}

spec fn are_apart(earlier: Match, later: Match) -> Bool {
  earlier.request != later.request
    and (earlier.rider != later.rider or earlier.ends_at() <= later.made_at())
}

// The same rule as a rider or a passenger would put it: at any moment, they hold one match at most.
pub proof fn nobody_holds_two(ledger: Ledger, first: Size, second: Size, at: Int) {
  require first < ledger.matches.size, second < ledger.matches.size, first != second

  spec a = ledger.matches[first]
  spec b = ledger.matches[second]
  claim if a.made_at() <= at < a.ends_at() and b.made_at() <= at < b.ends_at() {
    a.rider != b.rider and a.request != b.request
  }
}

pub fn Ledger.new(starts: [Corner], request_count: Size) -> Ledger {
  claim result.matches.is_empty() and result.starts == starts
  claim result.match_of.size == request_count

  Ledger {
    matches: [],
    riders: starts.map(corner => Rider { corner, free_at: 0 }),
    match_of: List<Size?>.filled(request_count, none),
    starts: proof_only(starts),
  }
}

pub fn Ledger.is_free(self, rider: Size, at: Int) -> Bool {
  claim result == (rider < @riders.size and left_by(@matches, rider, @starts[rider]).free_at <= at)

  rider < @riders.size and @riders[rider].free_at <= at
}

pub fn Ledger.is_unmatched(self, request: Size) -> Bool {
  claim result == (request < @match_of.size and every made in @matches { made.request != request })

  request < @match_of.size and @match_of[request] is none
}

pub fn Ledger.match_for(self, request: Size) -> Match? { @matches[try @match_of[request]] }

pub fn Ledger.add(edit self, made: Match) {
  proved require @is_free(made.rider, made.made_at()) and @is_unmatched(made.request)
  proved require made.approach.from == @riders[made.rider].corner
  proved require every earlier in @matches { earlier.made_at() <= made.made_at() }
  claim @matches == old @matches + [made] and @starts == old @starts
  claim @match_of == (old @match_of).with_item_at(made.request, some(old @matches.size))
  claim @riders == (old @riders).with_item_at(made.rider, Rider {
    corner: made.last_leg().to,
    free_at: made.ends_at(),
  })

  @riders[made.rider] = Rider { corner: made.last_leg().to, free_at: made.ends_at() }
  @match_of[made.request] = @matches.size
  @matches.push(made)
}
