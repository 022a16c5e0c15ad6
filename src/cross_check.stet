// Finds the scales whose averages disagree with the others' by more than their errors explain.
//
// It leaves out each scale in turn. If the rest then agree, that scale may be the one at fault.
import ./network { Edge, Weighing, outside }
import ./yard { Yard }

// A misfit is a sum of squared adjustments, each in standard deviations. A scale is only blamed if
// leaving it out lowers that by 3.5².
const significant_misfit = 12.25

// Explanations whose misfits are this close can't be told apart.
const tied_misfit = 4.0

// If every suspect would have to be out by this fraction, a compromise would be no use to anyone.
const gross_error = 0.2

// A belt's averages over some minutes. `build_up` is the rate at which it was loaded, less the rate
// at which it delivered. `unseen` is how far out that could be if the belt's scale is bad.
pub data Average { loaded: Weighing?, build_up: Weighing, unseen: F64 = 0.0 }

pub type Verdict =
  | agrees
  // The other scales don't say what this one should read.
  | unchecked
  // In kg/h, what it read and what the others say.
  | off(reading: Int, expected: Int)
  // One of several scales is off, and nothing says which.
  | suspect(Handling)

// Suspects stay in use unless they're far off, or the main figures can do without them.
pub type Handling = in_use | spared | far_off

// A verdict for each belt, and the belts of each group of suspects that's still in use.
pub data Judgment { verdicts: List<Verdict>, ties: List<List<Size>> = [] }

// How well the other scales agree without one, and what they say of its belt.
data Trial { belt: Size, misfit: F64, reading: Int, expected: Int }

// `following` is given a belt, and returns averages that follow the material along it, if there are
// any.
pub fn judge(
  line: Yard,
  take averages: List<Average>,
  following: fn(Size) -> List<Average>?,
) -> Judgment {
  var verdicts = List.filled(averages.size, Verdict.unchecked), ties = List<List<Size>>()
  loop {
    (misfit, _) = fit(line, averages)
    trials = leave_each_out(line, averages)
    best = trials.min_by(trial => trial.misfit) else return Judgment { verdicts, ties }
    if misfit - best.misfit < significant_misfit {
      for trial in trials {
        if verdicts[trial.belt] is :unchecked { verdicts[trial.belt] = :agrees }
      }

      return Judgment { verdicts, ties }
    }

    tied = trials.filter(trial => trial.misfit <= best.misfit + tied_misfit)
    var suspects = tied.map(trial => trial.belt)
    for belt, average in averages {
      if average.loaded is none or suspects.has(belt) { continue }
      if could_be_instead(line, averages, belt, best, () => following(belt)) { suspects.push(belt) }
    }

    if suspects.size == 1 {
      verdicts[best.belt] = :off(best.reading, best.expected)
    } else if tied.all(trial => trial.is_gross()) {
      for belt in suspects { verdicts[belt] = :suspect(:far_off) }
    } else {
      for belt in suspects { verdicts[belt] = :suspect(:in_use) }
      ties.push(suspects)
    }

    // Go on without them, in case there's another fault.
    for belt in suspects { averages[belt].distrust() }
  }
}

fn Average.distrust(edit self) {
  @loaded = none
  @build_up.variance += @unseen.powi(2)
}

// A trial still believes what a scale says has built up on its belt. But one that has just gone
// wrong, or been mended, gets that wrong too, and so only one end of its belt is out of balance.
// It's cleared if the disagreement is still there with nothing of it believed.
fn could_be_instead(
  line: Yard,
  averages: [Average],
  belt: Size,
  blamed: Trial,
  following: fn() -> List<Average>?,
) -> Bool {
  var others = copy averages
  others[belt].distrust()
  if fit(line, others).0 > blamed.misfit + tied_misfit { return false }

  // That leaves a lot in doubt while the feed changes, which following the material doesn't.
  var followed = following() else return true
  for at, edit average in followed {
    if others[at].loaded is none and average.loaded is not none { average.distrust() }
  }

  (misfit, _) = fit(line, followed)
  followed[blamed.belt].loaded = none
  misfit - fit(line, followed).0 <= tied_misfit
}

fn Trial.is_gross(self) -> Bool {
  F64((@reading - @expected).abs()) >= gross_error * F64(@expected)
}

fn leave_each_out(line: Yard, averages: [Average]) -> List<Trial> {
  var trials = List<Trial>()
  for belt, average in averages {
    weighing = average.loaded else continue
    var others = copy averages
    others[belt].loaded = none
    (misfit, flows) = fit(line, others)
    if flows[belt] is some(expected) {
      trials.push(Trial { belt, misfit, reading: weighing.flow, expected })
    }
  }

  trials
}

// Returns the misfit, and the adjusted flows, which begin with each belt's.
fn fit(line: Yard, averages: [Average]) -> (F64, List<Int?>) {
  var edges = List<Edge>()
  for at, belt in line.belts {
    edges.push(Edge { from: belt.from + 1, to: belt.to + 1, weighing: averages[at].loaded })
  }

  // What's building up on a belt hasn't reached its far end.
  for at, belt in line.belts {
    edges.push(Edge { from: belt.to + 1, to: outside, weighing: averages[at].build_up })
  }

  for at, place in line.places {
    if place.kind is not :junction {
      edges.push(Edge { from: at + 1, to: outside, weighing: none })
    }
  }

  flows = network.reconcile(line.places.size + 1, edges)
  var misfit = 0.0
  for at, edge in edges {
    weighing = edge.weighing else continue
    flow = flows[at] else panic("a weighed edge is known")
    misfit += F64(flow - weighing.flow).powi(2) / weighing.variance
  }

  (misfit, flows)
}
