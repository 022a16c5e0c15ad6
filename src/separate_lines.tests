// A yard has several lines, and some stand loaded while the others run on.
import ./simulation { start_second }
import ./scales
import ./timeline { Snapshot, Timeline }
import ./yard_file

const example: Str = embed "../examples/yard.txt"

const loadout = """
  feed stock
  product lorry
  belt loadout from stock to lorry takes 30s scale S7
  """

const wash_line = """
  feed stock
  junction washer
  product washed
  belt dirty from stock to washer takes 40s scale S7
  belt clean from washer to washed takes 30s scale S8
  """

// In seconds from 06:00.
const seven = 3600

// The example yard and a second line, which carries 80 t/h. One stands from 07:00:05 to 07:20:05.
fn morning(second_line: Str, is_crushing_stopped: Bool) -> Timeline {
  site = yard_file.parse("{example}{second_line}\n")
  moving = simulation.run(site, seven + 1801, (belt, _) => match belt {
    "loadout" | "dirty" => 80.0
    "clean" => 1.0
    else => simulation.example_setting(belt, 200.0, 0.25)
  })

  stopped = simulation.with_stop(moving, seven + 5, 1200)
  crushing_belts = simulation.example_yard().belts.size
  truth = List.filled_by(moving.size, at => {
    stands = (at < crushing_belts) == is_crushing_stopped
    if stands { copy stopped[at][..moving[at].size] } else { moving[at] }
  })

  Timeline.new(site, scales.wavering_log(site, truth, 10, (_, _) => 1.0))
}

fn snapshot(position: Timeline) -> Snapshot { position.shown else panic("the log has readings") }
fn alerts(position: Timeline) -> List<Text> { position.alerts().map(alert => alert.text) }

test "one line stands for twenty minutes, and the other's tons are still sold" {
  (second_line, is_crushing_stopped, sold_in_stop) =
    each((loadout, true, 80.0), (wash_line, true, 80.0), (wash_line, false, 180.0))
  var position = morning(second_line, is_crushing_stopped)
  for minute in 0..=30 {
    position.replay_from(start_second + seven + 60 * minute)
    seen = snapshot(position)
    expect (minute, alerts(position)) == (minute, [])
    expect seen.loops.all(found => found.swollen_from is none and found.flow is not none)
    expect seen.latest.current.entries.all(entry => {
      entry.loaded is not none and entry.delivered is not none
    })

    sold = seen.latest.saleable() else panic("the products are weighed")
    expect minute != 15 or (sold - sold_in_stop).abs() <= 1.0
    expect minute != 30 or (sold - 260.0).abs() <= 1.0
  }
}
