import ./simulation

// Judges the example yard's belts by these readings in t/h, each good to 2 t/h.
fn judge_readings(readings: [Int?], crushed_build_up: Int = 0) -> List<Verdict> {
  averages = List.filled_by(readings.size, at => Average {
    loaded: readings[at].map(tons => Weighing { flow: tons * 1000, variance: 4e6 }),
    build_up: Weighing { flow: if at == 3 { crushed_build_up * 1000 } else { 0 }, variance: 1.0 },
  })

  judge(simulation.example_yard(), averages, _ => none).verdicts
}

test "small disagreements are nobody's fault" {
  expect judge_readings([202, 20, 178, 261, 79, 181, 119, 60]).all(verdict => verdict is :agrees)
}

test "a scale that nothing else bears on is unchecked" {
  expect judge_readings([900, none, 180, 260, 80, none, 120, 60])[0] is :unchecked
}

test "a scale that the others outvote is named, with what it should read" {
  verdicts = judge_readings([200, 20, 210, 260, 80, 180, 120, 60])
  expect verdicts[2] == :off(210_000, 180_000)
  expect verdicts.count(verdict => verdict is :agrees) == 7
}

test "scales that can't be told apart are all suspects" {
  (fines, handling) = each((45, Handling.in_use), (0, Handling.far_off))
  verdicts = judge_readings([200, 20, 180, 260, 80, 180, 120, fines])
  expect verdicts[..6].all(verdict => verdict is :agrees)
  expect verdicts[6] == :suspect(handling) and verdicts[7] == :suspect(handling)
}

test "suspects are set aside if one would be 24% high, or the other 94% high" {
  verdicts = judge_readings([200, 20, 180, 260, 80, 180, 149, 60])
  expect verdicts[6] == :suspect(:far_off) and verdicts[7] == :suspect(:far_off)
}

test "suspects are far off unless one of them could be less than 20% from what it should read" {
  coarse = each(0..300)
  gap = (coarse - 120).abs()
  if gap < 15 { return }

  // If the other is right, coarse should read 120, or fines should read 60 less the excess.
  is_gross = [120, 60 - (coarse - 120)].all(should_read => 5 * gap >= should_read)
  handling: Handling = if is_gross { :far_off } else { :in_use }
  verdicts = judge_readings([200, 20, 180, 260, 80, 180, coarse, 60])
  expect verdicts[6..] == [Verdict.suspect(handling), Verdict.suspect(handling)]
}

test "one fault doesn't hide another" {
  verdicts = judge_readings([200, 20, 90, 260, 80, 200, 120, 60])
  expect verdicts[2] is :off(_, _) and verdicts[5] == :off(200_000, 180_000)
  expect verdicts.count(verdict => verdict is :agrees) == 6
}

test "material that's still on a belt isn't missing" {
  expect judge_readings([200, 20, 180, 260, 80, 150, 100, 50], 30)
    .all(verdict => verdict is :agrees)
}

test "a bad scale's word on what has built up on its belt gets no other scale blamed" {
  // The dead scale on the lumps missed that its belt was filling, by 30 t/h.
  var averages = [200, 20, 0, 230, 80, 150, 100, 50].map(tons => Average {
    loaded: Weighing { flow: tons * 1000, variance: 4e6 },
    build_up: Weighing { flow: 0, variance: 1.0 },
  })

  averages[2].unseen = 30_000.0
  verdicts = judge(simulation.example_yard(), averages, _ => none).verdicts
  expect verdicts[2] is :off(_, _) and verdicts.count(verdict => verdict is :agrees) == 7
}
