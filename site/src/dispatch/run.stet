// A whole hour under one policy.
import ../world/city { City }
import ../world/evening { Evening }
import ../world/weather { hour }
import ./ledger { Ledger, Match }
import ./policy { Policy }
import ./ride { is_faithful }
import ./round { Round }

pub type Run {
  pub readonly city: ProofOnly<City>,
  pub readonly evening: Evening,
  pub readonly policy: Policy,
  pub readonly ledger: Ledger,
  pub readonly rounds: List<Round>,
}
  // There's a round at every multiple of the window, and each one follows the policy.
  claim @rounds.size == hour / @policy.settings().window + 1
  claim every number, held in @rounds {
    held.roll.at == number * @policy.settings().window and held.follows(@city, @evening, @policy)
  }
  // The ledger is for this evening's riders and requests, and has just what the rounds sent.
  claim is_for(@ledger, @evening)
  claim every held in @rounds { is_recorded(@evening, held, @ledger.matches) }
  claim every made in @ledger.matches {
    is_faithful(@city, @evening, made) and any held in @rounds { held.roll.at == made.made_at() }
  }

pub spec fn is_for(ledger: Ledger, evening: Evening) -> Bool {
  ledger.starts == evening.starts and ledger.match_of.size == evening.requests.size
}

pub spec fn made_before(matches: [Match], second: Int) -> [Match] {
  matches.filter(made => made.made_at() < second)
}

pub spec fn made_during(matches: [Match], second: Int) -> [Match] {
  matches.filter(made => made.made_at() == second)
}

// The round's roll was called from all the earlier matches, and those of its own second are its
// plan.
pub spec fn is_recorded(evening: Evening, held: Round, matches: [Match]) -> Bool {
  is_for(held.before, evening)
    and held.before.matches == made_before(matches, held.roll.at)
    and held.has_sent(made_during(matches, held.roll.at))
}

pub fn Run.new(city: City, evening: Evening, policy: Policy) -> Run {
  claim identical(result.city, city) and result.evening == evening and result.policy == policy

  window = policy.settings().window
  var ledger = Ledger(evening.starts, evening.requests.size), rounds = List<Round>()
  for number in 0..hour / window + 1 {
    invariant rounds.size == number and is_for(ledger, evening)
    invariant every held in rounds { held.roll.at < number * window }
    invariant every made in ledger.matches { made.made_at() < number * window }

    // A round's matches are later than all those before, so the earlier rounds stay as recorded.
    invariant every held in rounds { is_recorded(evening, held, ledger.matches) }

    latest = round.hold(city, evening, policy, edit ledger, number * window)
    spec sent = ledger.matches[latest.before.matches.size..]
    proof splits(latest.before.matches, sent, latest.roll.at)
    prove every held in rounds { is_recorded(evening, held, ledger.matches) } by {
      keeps_the_past(latest.before.matches, sent, held.roll.at)
    }

    rounds.push(latest)
  }

  Run { city: proof_only(city), evening, policy, ledger, rounds }
}

proof fn splits(earlier: [Match], sent: [Match], now: Int) {
  require every made in earlier { made.made_at() < now }
  require every made in sent { made.made_at() == now }
  claim made_before(earlier + sent, now) == earlier and made_during(earlier + sent, now) == sent
}

proof fn keeps_the_past(earlier: [Match], sent: [Match], second: Int) {
  require every made in sent { made.made_at() > second }
  claim made_before(earlier + sent, second) == made_before(earlier, second)
  claim made_during(earlier + sent, second) == made_during(earlier, second)
}
