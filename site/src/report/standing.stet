// How one policy stands against another, over a study's finished evenings.
import ../dispatch/policy { Policy }
import ./measures { Measure }
import ./study { Results }

// With fewer evenings than this, nothing is marked or recommended.
pub const fewest_to_judge = 5

// Every policy has the same evenings, so totals compare exactly as means do, with no rounding.
pub fn total(evenings: [Results], policy: Policy, measure: Measure) -> Int {
  evenings.sum(results => results.under(policy).get(measure))
}

// On how many of the evenings a policy was better, and on how many worse. The rest were ties.
pub data Standing { evenings: Int, better: Int, worse: Int }

pub spec fn times_ahead(evenings: [Results], one: Policy, other: Policy, measure: Measure) -> Int {
  evenings.count(results => {
    (ours, theirs) = (results.under(one).get(measure), results.under(other).get(measure))
    if measure == :trips { ours > theirs } else { ours < theirs }
  })
}

pub fn Standing.of(evenings: [Results], one: Policy, other: Policy, measure: Measure) -> Standing {
  claim result.evenings == evenings.size
  claim result.better == times_ahead(evenings, one, other, measure)
  claim result.worse == times_ahead(evenings, other, one, measure)
  claim result.better + result.worse <= evenings.size

  var standing = Standing { evenings: evenings.size, better: 0, worse: 0 }
  for results in evenings {
    (ours, theirs) = (results.under(one).get(measure), results.under(other).get(measure))
    if measure.is_better(ours, theirs) { standing.better += 1 }
    if measure.is_better(theirs, ours) { standing.worse += 1 }
  }

  standing
}

pub table Mark | label: Str {
  better       | "steadily better"
  worse        | "steadily worse"
}

pub fn Standing.mark(self) -> Mark? {
  claim (result == some(:better)) == (@evenings >= 5 and @better * 10 >= @evenings * 9)
  claim if @better + @worse <= @evenings {
    (result == some(:worse)) == (@evenings >= 5 and @worse * 10 >= @evenings * 9)
  }

  if @evenings < fewest_to_judge { return none }
  enough = @evenings - @evenings / 10
  if @better >= enough { :better } else if @worse >= enough { :worse } else { none }
}
