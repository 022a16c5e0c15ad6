import ./demo
import ./simulation
import ./timeline { Timeline }
import ./helpers/screens

fn page_at(minute: Int) -> List<Text> {
  site = simulation.example_yard()
  var position = Timeline.new(site, simulation.read_log(site, demo.log_text()))
  position.replay_from(simulation.start_second + 60 * minute)
  snapshot = screens.snapshot(position)
  rows(position.site, snapshot, 80, 14).map(row => row.map(part => part.text).join(""))
}

fn row_of(page: [Text], belt: Str) -> Text {
  page.first_where(line => line.contains(belt)) else panic("every belt has a row")
}

test "an unweighed belt is deduced, until the scale that it depends on goes silent" {
  expect row_of(page_at(60), "dirt").ends_with("deduced")
  blind = page_at(135)
  expect row_of(blind, "dirt").contains("unknown ????")
  expect not row_of(blind, "dirt").bytes.any(byte => byte.is_digit())
  expect row_of(blind, "infeed").ends_with("S1 ✗ silent")
}

test "the return lane thickens as the sieve clogs" {
  expect row_of(page_at(60), "crushed").starts_with("█▊ ")
  expect row_of(page_at(104), "crushed").starts_with("███")
}

test "the example fits in 80 columns" {
  expect page_at(each(60, 90, 180)).all(line => unicode.display_width(line) <= 80)
}
