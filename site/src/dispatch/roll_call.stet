// Who takes part in a round of matching, and the assignment problem that they make.
import ../matching/pool { PickupSeconds, Pool }
import ../world/city { City, Meters }
import ../world/evening { Evening, longest_wait_for_match }
import ../world/streets { Corner }
import ../world/weather { Speed }
import ./ledger { Ledger }
import ./ride { seconds_to_ride }

// A passenger, who's known by their request's position, or a rider.
pub data Person { id: Size, corner: Corner }

pub data RollCall { at: Int, passengers: List<Person>, riders: List<Person> }

pub spec fn is_waiting(evening: Evening, ledger: Ledger, request: Size, now: Int) -> Bool {
  request < evening.requests.size
    and evening.requests[request].at <= now < evening.requests[request].match_by
    and ledger.is_unmatched(request)
}

pub spec fn are_ascending(people: [Person]) -> Bool {
  every later in 0..people.size {
    every earlier in 0..later { people[earlier].id < people[later].id }
  }
}

// It has everyone who's waiting and every rider who's free, once each, and nobody else.
pub spec fn RollCall.is_complete(self, evening: Evening, ledger: Ledger) -> Bool {
  are_the_waiting(@passengers, evening, ledger, @at) and are_the_free(@riders, ledger, @at)
}

spec fn are_the_waiting(people: [Person], evening: Evening, ledger: Ledger, now: Int) -> Bool {
  are_ascending(people)
    and every person in people {
      is_waiting(evening, ledger, person.id, now)
        and person.corner == evening.requests[person.id].origin
    }
    and every id in 0..evening.requests.size {
      if is_waiting(evening, ledger, id, now) {
        any person in people { person.id == id }
      }
    }
}

spec fn are_the_free(people: [Person], ledger: Ledger, now: Int) -> Bool {
  are_ascending(people)
    and every person in people {
      ledger.is_free(person.id, now) and person.corner == ledger.riders[person.id].corner
    }
    and every id in 0..ledger.riders.size {
      if ledger.is_free(id, now) {
        any person in people { person.id == id }
      }
    }
}

pub fn RollCall.new(evening: Evening, ledger: Ledger, now: Int) -> RollCall {
  claim result.at == now and result.is_complete(evening, ledger)

  RollCall { at: now, passengers: waiting(evening, ledger, now), riders: free(ledger, now) }
}

fn waiting(evening: Evening, ledger: Ledger, now: Int) -> List<Person> {
  claim are_the_waiting(result, evening, ledger, now)

  // Anyone who asked before this has given up by now.
  oldest = evening.requests.partition_point(request => request.at <= now - longest_wait_for_match)
  var people = List<Person>()
  for id in oldest..evening.requests.size {
    request = evening.requests[id]
    if request.at > now { break }
    if now < request.match_by and ledger.is_unmatched(id) {
      people.push(Person { id, corner: request.origin })
    }
  }

  people
}

fn free(ledger: Ledger, now: Int) -> List<Person> {
  claim are_the_free(result, ledger, now)

  var people = List<Person>()
  for id, rider in ledger.riders {
    if rider.free_at <= now { people.push(Person { id, corner: rider.corner }) }
  }

  people
}

// The pool has a pickup time for just those pairs that are within the radius.
pub spec fn RollCall.has_pool(
  self,
  city: City,
  evening: Evening,
  radius: Meters,
  pool: Pool,
) -> Bool {
  pool.pickups.size == @passengers.size
    and pool.rider_count == @riders.size
    and every row, passenger in @passengers {
      every column, rider in @riders {
        spec meters = city.meters(rider.corner, passenger.corner)
        if meters <= radius {
          pool.pickups[row][column] == some(seconds_to_ride(meters, evening.storm.speed(@at)))
        } else {
          pool.pickups[row][column] is none
        }
      }
    }
}

pub fn RollCall.pool(self, city: City, evening: Evening, radius: Meters) -> Pool {
  claim @has_pool(city, evening, radius, result)

  speed = evening.storm.speed(@at)
  pickups = @passengers.map(passenger => @riders.map(rider => {
    within(city.meters(rider.corner, passenger.corner), radius, speed)
  }))

  Pool { rider_count: @riders.size, pickups }
}

fn within(meters: Meters, radius: Meters, speed: Speed) -> PickupSeconds? {
  if meters <= radius { seconds_to_ride(meters, speed) } else { none }
}
