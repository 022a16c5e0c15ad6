// Finds the scales whose averages disagree with the others' by more than their errors explain.
//
// It leaves out each scale in turn. If the rest then agree, that scale may be the one at fault.
import ./network { Edge, Weighing, outside }
import ./yard { Yard }

// A misfit is a sum of squared adjustments, each in standard deviations. A scale is only blamed if
// leaving it out lowers that by 3.5².
const significant_misfit = 12.25

// Explanations whose misfits are this close can't be told apart.
const tied_misfit = 4.0

// If every suspect would have to be out by this fraction, a compromise would be no use to anyone.
const gross_error = 0.2

// A belt's averages over some minutes. `build_up` is the rate at which it was loaded, less the rate
// at which it delivered. `unseen` is how far out that could be if the belt's scale is bad.
pub data Average { loaded: Weighing?, build_up: Weighing, unseen: F64 = 0.0 }

pub type Verdict =
  | agrees
  // The other scales don't say what this one should read.
  | unchecked
  // In kg/h, what it read and what the others say.
  | off(reading: Int, expected: Int)
  // One of several scales is off, and nothing says which.
  | suspect(is_gross: Bool)

// How well the other scales agree without one, and what they say of its belt.
data Trial { belt: Size, misfit: F64, reading: Int, expected: Int }

// Returns a verdict for each belt.
pub fn judge(site: Yard, take averages: List<Average>) -> List<Verdict> {
  var verdicts = List.filled(averages.size, Verdict.unchecked)
  loop {
    (misfit, _) = fit(site, averages)
    trials = leave_each_out(site, averages)
    best = trials.min_by(trial => trial.misfit) else return verdicts
    if misfit - best.misfit < significant_misfit {
      for trial in trials {
        if verdicts[trial.belt] is :unchecked { verdicts[trial.belt] = :agrees }
      }

      return verdicts
    }

    suspects = trials.filter(trial => trial.misfit <= best.misfit + tied_misfit)
    if suspects.size == 1 {
      verdicts[best.belt] = :off(best.reading, best.expected)
    } else {
      is_gross = suspects.all(trial => trial.is_gross())
      for trial in suspects { verdicts[trial.belt] = :suspect(is_gross) }
    }

    // Go on without them, in case there's another fault.
    for trial in suspects {
      edit average = averages[trial.belt]
      average.loaded = none
      average.build_up.variance += average.unseen.powi(2)
    }
  }
}

fn Trial.is_gross(self) -> Bool {
  F64((@reading - @expected).abs()) >= gross_error * F64(@expected)
}

fn leave_each_out(site: Yard, averages: [Average]) -> List<Trial> {
  var trials = List<Trial>()
  for belt, average in averages {
    weighing = average.loaded else continue
    var others = copy averages
    others[belt].loaded = none
    (misfit, flows) = fit(site, others)
    if flows[belt] is some(expected) {
      trials.push(Trial { belt, misfit, reading: weighing.flow, expected })
    }
  }

  trials
}

// Returns the misfit, and the adjusted flows, which begin with each belt's.
fn fit(site: Yard, averages: [Average]) -> (F64, List<Int?>) {
  var edges = List<Edge>()
  for at, belt in site.belts {
    edges.push(Edge { from: belt.from + 1, to: belt.to + 1, weighing: averages[at].loaded })
  }

  // What's building up on a belt hasn't reached its far end.
  for at, belt in site.belts {
    edges.push(Edge { from: belt.to + 1, to: outside, weighing: averages[at].build_up })
  }

  for at, place in site.places {
    if place.kind is not :junction {
      edges.push(Edge { from: at + 1, to: outside, weighing: none })
    }
  }

  flows = network.reconcile(site.places.size + 1, edges)
  var misfit = 0.0
  for at, edge in edges {
    weighing = edge.weighing else continue
    flow = flows[at] else panic("a weighed edge is known")
    misfit += F64(flow - weighing.flow).powi(2) / weighing.variance
  }

  (misfit, flows)
}
