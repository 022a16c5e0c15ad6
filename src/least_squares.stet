// Finds the balanced flows that are closest to a set of measurements.
import math

// `variance` is positive. The larger it is, the more of a disagreement this measurement absorbs.
pub data Measurement { from: Size, to: Size, value: F64, variance: F64 }

// The search ends when the nodes are this close to balance, in the measurements' units. Callers
// round to whole units.
const precision = 0.25

// Minimizes the sum of (flow - value)² / variance, with every node but 0 in balance.
//
// At the minimum, each flow differs from its measurement by its variance times a difference of node
// potentials. This finds those by conjugate gradients, preconditioned by each node's total
// variance.
pub fn adjust(node_count: Size, measurements: [Measurement]) -> List<F64> {
  var surplus = List.filled(node_count, 0.0), slack = List.filled(node_count, 0.0)
  for each in measurements {
    surplus[each.to] += each.value
    surplus[each.from] -= each.value
    slack[each.to] += each.variance
    slack[each.from] += each.variance
  }

  // A weight of 0 holds the potential of node 0 still.
  weights = List.filled_by(node_count, node => if node == 0 { 0.0 } else { 1.0 / slack[node] })
  var potentials = List.filled(node_count, 0.0), direction = List.filled(node_count, 0.0)
  var previous_error = F64.infinity()
  while math.dot(surplus[1..], surplus[1..]) > precision * precision {
    scaled = List.filled_by(node_count, node => surplus[node] * weights[node])
    error = math.dot(surplus, scaled)
    for node in 0..node_count {
      direction[node] = scaled[node] + error / previous_error * direction[node]
    }

    previous_error = error

    drained = outflows(measurements, direction)
    step = error / math.dot(direction, drained)
    for node in 0..node_count {
      potentials[node] += step * direction[node]
      surplus[node] -= step * drained[node]
    }
  }

  measurements.map(each => each.value + each.correction(potentials))
}

fn Measurement.correction(self, potentials: [F64]) -> F64 {
  @variance * (potentials[@from] - potentials[@to])
}

// What the corrections for these potentials take out of each node.
fn outflows(measurements: [Measurement], potentials: [F64]) -> List<F64> {
  var drained = List.filled(potentials.size, 0.0)
  for each in measurements {
    correction = each.correction(potentials)
    drained[each.from] += correction
    drained[each.to] -= correction
  }

  drained
}
