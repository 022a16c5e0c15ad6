import ./network { Weighing }
import ./yard_file

fn mill() -> Yard {
  yard_file.parse("""
    feed in
    junction mill
    product out
    belt fresh from in to mill takes 1s
    belt again from mill to mill takes 2s
    belt done from mill to out takes 1s
    belt spare from mill to out takes 1s
    """)
}

// The spare belt is empty, and its scale works whenever that of `done` does.
fn mill_flows(done: [Int?]) -> Flows {
  readings: List<List<Int?>> = [
    [0, 10, 20, 30],
    [500, 600, 504, 611],
    done,
    done.map(rate => rate.map(_ => 0)),
  ]
  weighings =
    readings.map(rates => rates.map(rate => rate.map(flow => Weighing { flow, variance: 1.0 })))
  flows.reconcile(mill(), 4, weighings)
}

test "a belt delivers what it was loaded with earlier, and the loop isn't production" {
  ledger = Ledger.new(mill_flows([0, 0, 6, 9]), 2, 4)
  expect ledger.entries[0] == Entry { from: 0, to: 1, loaded: 50, delivered: 30 }
  expect arriving(ledger.entries, 1) == 1130 and leaving(ledger.entries, 1) == 1130
  expect ledger.saleable() == 15 and ledger.tons_per_hour(3000) == 1.5
}

test "one unknown second makes a belt's total unknown" {
  ledger = Ledger.new(mill_flows([0, 0, none, 9]), 2, 4)
  expect ledger.entries[2].loaded is none and leaving(ledger.entries, 1) is none
  expect ledger.saleable() == 15
}

test "what was loaded before the first second is unknown" {
  expect arriving(Ledger.new(mill_flows([0, 0, 6, 9]), 1, 4).entries, 1) is none
}
