// Each scale's reading and its last hour, and then every alert.
import unicode
import ./alerts { Alert }
import ./findings { Condition }
import ./look { ScreenRow, run }
import ./report { Report }
import ./yard { Yard }

const legend = "A mark for each 10 min:  ✓ agreed  · unchecked  ! doubtful  ✗ not used"

pub fn rows(site: Yard, latest: Report, all: [Alert]) -> List<ScreenRow> {
  names = latest.scales.map(scale => "{scale.name} on {site.belts[scale.belt].name}")
  width = look.widest(names)
  var page: List<ScreenRow> = [[run("{" ".repeat(width)}   reads adjusted  hour", look.muted)]]
  for at, scale in latest.scales {
    var row: ScreenRow = [
      run(unicode.pad_end(names[at], width)),
      run(look.tons(scale.reading).pad_start(8)),
      run("{look.tons(latest.flow(scale.belt)).pad_start(9)}  ", look.strong),
    ]
    for condition in scale.history {
      row.push(run(mark(condition), look.condition_style(condition)))
    }

    now = scale.condition()
    row.push(run("  {alerts.describe(now)}", look.condition_style(now)))
    page.push(row)
  }

  page.push([run(legend, look.muted)])
  page.push([run(" ")])
  page + all.map(look.alert)
}

fn mark(condition: Condition) -> Str {
  match condition {
    :checked(:agrees) => "✓"
    :checked(:unchecked) => "·"
    else => if condition.is_set_aside() { "✗" } else { "!" }
  }
}
