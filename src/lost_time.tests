// Page 4, for the example yard when it stands or has no feed.
import ./simulation { example_text }
import ./yard_file
import ./helpers/logs { at }
import ./helpers/page_four { columns }
import ./helpers/screens { open }
import ./helpers/truths
import ./helpers/yards

// The example's belts stand loaded for so many seconds from `start`, in a log that ends at `last`.
fn with_stop(moving: [List<Int>], start: Size, seconds: Size, last: Size) -> List<List<Int>> {
  own = simulation.example_yard().belts.size
  all = simulation.with_stop(moving[..own], start, seconds) + moving[own..]
  all.map(rates => copy rates[..last + 1])
}

test "a stop across a change gives each shift its minutes, and counts where it began" {
  site = yard_file.parse("{example_text}{yards.loadout}")
  truth = with_stop(truths.steady(site, at(15)), at(13, 50) + 5, 1800, at(15))
  var app = open(site, logs.wavering(site, truth))
  (late, early) = columns(edit app)
  early.check("saleable", 2044)
  early.check("lorry", 640)
  early.check_lost("infeed", "10 min, 1 stop")
  late.check("saleable", 200)
  late.check("lorry", 80)
  late.check_lost("infeed", "20 min, 0 stops")
  for column in [early, late] { column.check_lost("loadout", "0 min, 0 stops") }
}

test "running without feed isn't a stop, and what goes around isn't sold" {
  site = simulation.example_yard()
  truth = simulation.run(site, at(15) + 1, (belt, second) => {
    feed = if at(9) <= second < at(9, 30) { 0.0 } else { 200.0 }
    simulation.example_setting(belt, feed, if second < at(10) { 0.25 } else { 0.5 })
  })

  var app = open(site, logs.wavering(site, truth))
  (late, early) = columns(edit app)
  early.check("saleable", 1340)
  early.check("rubble", 1500)
  early.check("crusher", 925)
  early.check_lost("infeed", "0 min, 0 stops", 30)
  late.check("saleable", 180)
  late.check("crusher", 180)
}

test "a line isn't without feed while one of its feeds runs, or is unknown" {
  (scale, tons, minutes) = each(("scale B", 2, 20), ("scale B", 3, 0), ("", 0, 0))
  site = yard_file.parse("""
    feed in
    junction mill
    product out
    belt a from in to mill takes 5s scale A
    belt b from in to mill takes 5s {scale}
    belt c from mill to out takes 5s
    """)
  var app = open(site, logs.chosen(site, 1200, (belt, _) => F64(belt * tons)))
  columns(edit app).0.check_lost("a", "0 min, 0 stops", minutes)
}

test "a stop that began long before both shifts is still a stop, with nothing unknown" {
  site = simulation.example_yard()
  last = at(24 + 15)
  truth = with_stop(truths.steady(site, 7200), at(7) + 5, last - at(7) - 1805, last)
  var app = open(site, logs.wavering(site, truth))
  (late, early) = columns(edit app)
  early.check_lost("infeed", "480 min, 0 stops")
  late.check_lost("infeed", "30 min, 0 stops")
  expect ["saleable", "spoil", "crusher"].all(name => early.figure(name) == (0, 0))
  late.check("saleable", 90)
}

test "a stop counts once, though the log has a gap in it or misses its beginning" {
  (gap_start, gap_end, stood) = each(
    (at(9, 20), at(9, 40), "40 min, 1 stop"),
    (at(8, 50), at(9, 40), "20 min, 1 stop"),
    (at(9, 20), at(10, 30), "20 min, 1 stop"),
    (-1, at(9, 40), "20 min, 0 stops"),
  )
  site = simulation.example_yard()
  truth = with_stop(truths.steady(site, at(11)), at(9) + 5, 3600, at(11))
  log = logs.with_gain(site, truth, (_, second) => if gap_start < second < gap_end {
    none
  } else {
    1.0
  })

  var app = open(site, log)
  columns(edit app).0.check_lost("infeed", stood)
}
