import ./simulation

fn alerts_with(fault: fn(Str, F64) -> F64?) -> List<Text> {
  site = simulation.example_yard()
  truth = simulation.run(site, 1501, (belt, _) => simulation.example_setting(belt, 200.0, 0.3))
  log = simulation.read_log(
    site,
    simulation.write_log(site, truth, 1, (scale, _, tons) => fault(scale, tons)),
  )
  about_yard(site, Report.new(site, log, simulation.start_second + 1500)).map(alert => alert.text)
}

fn alerts_with_gain(faulty: Str, gain: F64) -> List<Text> {
  alerts_with((scale, tons) => if scale == faulty { tons * gain } else { tons })
}

test "a healthy yard has no alerts" { expect alerts_with((_, tons) => tons).is_empty() }

test "an alert names the scale, or all that it could be" {
  expect alerts_with_gain("S2", 0.0) == ["S2 on lumps reads 100% low, and is set aside"]
  expect alerts_with_gain("S5", 1.1) == ["S5 or S6 is off, so they're set aside"]
  expect alerts_with_gain("S3", 1.1) == ["S3 or S4 is off, so the figures are a compromise"]
  expect alerts_with_gain("S6", 0.0) == ["S5 or S6 is far off, so they're set aside"]
  expect alerts_with((scale, tons) => if scale == "S4" { none } else { tons })
    == ["S4 on oversize is silent"]
}

test "an unchecked scale gives itself away if a belt would have to run backward" {
  expect alerts_with_gain("S1", 0.7) == ["dirt works out below zero: check the scales around it"]
}

test "a scale on an empty belt is off by tons, not by a percentage" {
  expect discrepancy(12_000, 0) == "12 t/h high" and discrepancy(12_000, 10_000) == "20% high"
}

test "nothing in the log is ignored without a word" {
  site = simulation.example_yard()
  log = simulation.read_log(site, "2027-01-04 06:00:00,s1,5\n2027-01-04 06:00:00,S2,ERR\n")
  expect about_log(site, log).map(alert => alert.text) == [
    "Skipped 1 log line. Line 2: that's no possible number of tons per hour",
    "In the log, but on no belt: s1",
  ]
}

test "a slow logger is pointed out, and works once the timeout allows for it" {
  site = simulation.example_yard()
  truth = simulation.run(site, 3601, (belt, _) => simulation.example_setting(belt, 200.0, 0.3))
  interval = each(300, 900)
  text = simulation.write_log(site, truth, 1, (_, second, tons) => {
    if second % interval == 0 { tons } else { none }
  })

  // It may have written everything twice.
  log = simulation.read_log(site, text + each("", text.trim_prefix("time,scale,t/h\n")))
  expect about_log(site, log)[0].text.starts_with("Readings come over 90s apart")

  patient = Yard.new(site.places, site.belts, 1000)
  latest = Report.new(patient, log, simulation.start_second + 3600)
  expect about_log(patient, log).is_empty() and about_yard(patient, latest).is_empty()
  expect latest.saleable() is some(tons) and (tons - 180.0).abs() < 5.0
}
