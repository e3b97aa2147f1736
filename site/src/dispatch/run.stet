// A whole hour under one policy, and the two policies side by side.
import ../world/city { City }
import ../world/evening { Evening }
import ../world/weather { hour }
import ./ledger { Ledger }
import ./policy { Policy }
import ./round { Round }

pub type Run {
  pub readonly evening: Evening,
  pub readonly policy: Policy,
  pub readonly ledger: Ledger,
  pub readonly rounds: List<Round>,
}

pub fn Run.new(city: City, evening: Evening, policy: Policy) -> Run {
  claim result.evening == evening and result.policy == policy
  claim result.rounds.size == hour / policy.settings().window + 1
  claim every number, held in result.rounds {
    held.roll.at == number * policy.settings().window and held.follows(city, evening, policy)
  }

  window = policy.settings().window
  var ledger = Ledger(evening.starts, evening.requests.size), rounds = List<Round>()
  for number in 0..hour / window + 1 {
    invariant rounds.size == number

    rounds.push(round.hold(city, evening, policy, edit ledger, number * window))
  }

  Run { evening, policy, ledger, rounds }
}
