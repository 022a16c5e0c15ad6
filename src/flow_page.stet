// The flow diagram, with each belt's adjusted flow and a side view of what's riding on it.
import unicode
import extra/tui { Style }
import ./diagram { Cell, Diagram }
import ./findings { Condition }
import ./look { ScreenRow, run }
import ./timeline { Snapshot }
import ./yard { Belt, Yard }

// A return belt's lane is one column thick for each so much of its junction's load.
const share_per_column = 0.125
const eighths = ["", "▏", "▎", "▍", "▌", "▋", "▊", "▉"]

// The room for a belt's flow, for what follows its scale's name, and for that name at the least.
const flow_width = 8
const reading_width = 23
const least_name_width = 2

// In columns. `top` is the flow that fills a side view.
data Measures { name: Size, side_view: Size, destination: Size, top: F64 }

// The diagram is spaced out if it would still fit in `height` rows.
pub fn rows(site: Yard, snapshot: Snapshot, columns: Size, height: Int) -> List<ScreenRow> {
  roomy = Diagram.new(site, true)
  drawn = if roomy.rows.size < height { roomy } else { Diagram.new(site, false) }
  gutter = drawn.cells[0].size + 3
  measures = measure(site, snapshot, columns - gutter)

  heading = "t/h".pad_start(gutter + measures.name + flow_width) + " on the belt"
  var page: List<ScreenRow> = [[run(heading, look.muted)]]
  for at, row in drawn.rows {
    cells = drawn.cells[at]
    var runs = lanes(site, snapshot, cells)
    match row {
      :gap => if cells[cells.size - 1].links != 0 { runs[cells.size - 1] = run("▼") }
      :belt(belt) => runs.append(belt_details(site, snapshot, belt, measures))
      :place(place) => {
        if cells[cells.size - 2].links != 0 { runs[cells.size - 2].text = "▶" }
        runs[cells.size - 1] = look.place(site.places[place].name)
      }
    }

    page.push(runs)
  }

  page
}

fn measure(site: Yard, snapshot: Snapshot, columns: Int) -> Measures {
  name = look.widest(site.belts.map(belt => belt.name))
  destination = look.widest(site.belts.map(belt => destination_label(site, belt)))
  scale_name = max(look.widest(site.belts.filter_map(belt => belt.scale?.name)), least_name_width)
  scale_width = scale_name + reading_width
  side_view = (columns - name - destination - flow_width - scale_width - 4).clamp(4, 40)
  busiest = look.chart_top(List.filled_by(site.belts.size, belt => snapshot.latest.flow(belt)))

  // The headroom keeps one belt's load from touching the row above.
  Measures { name, side_view, destination, top: 1.25 * busiest }
}

// A run for each cell. A return belt's lane thickens as more goes around.
fn lanes(site: Yard, snapshot: Snapshot, cells: [Cell]) -> ScreenRow {
  var runs = cells.map(cell => run(cell.glyph()))
  for column, cell in cells {
    belt = site.belts[cell.belt else continue]
    style = belt_style(site, snapshot, belt)
    runs[column].style = style
    if cell.links != (diagram.up | diagram.down) or not site.is_return(belt) { continue }

    mix = snapshot.loop_at(belt.to)?.mix else continue
    thickness =
      (8.0 * mix.share() / share_per_column).round().to_int_clamped(1, 8 * diagram.lane_width - 4)
    for offset in 0..thickness.ceil_div(8) {
      runs[column + offset] =
        run(if offset < thickness / 8 { "█" } else { eighths[thickness % 8] }, style)
    }
  }

  runs
}

fn belt_style(site: Yard, snapshot: Snapshot, belt: Belt) -> Style {
  if site.is_return(belt) and snapshot.loop_at(belt.to) is some(found) {
    return look.loop_style(found)
  }

  if site.is_saleable(belt) { look.saleable } else { look.plain }
}

fn destination_label(site: Yard, belt: Belt) -> Text {
  "{if site.is_return(belt) { "↺" } else { "▶" }} {site.places[belt.to].name}"
}

fn belt_details(site: Yard, snapshot: Snapshot, at: Size, measures: Measures) -> ScreenRow {
  belt = site.belts[at]
  flow = snapshot.latest.flow(at)
  style = if flow is none { look.muted } else { belt_style(site, snapshot, belt) }
  riding = List.filled_by(measures.side_view, column => {
    snapshot.latest.flow_at_age(at, belt.travel_seconds * column / measures.side_view)
  })

  source = if snapshot.latest.scales.first_where(scale => scale.belt == at) is some(scale) {
    reading = scale.reading.map(tons => " reads {look.tons(tons)}") else ""
    run("{scale.name}{reading}{tag(scale.condition())}", look.condition_style(scale.condition()))
  } else {
    run(if flow is none { "no scale" } else { "deduced" }, look.muted)
  }

  [
    run(if site.places[belt.to].kind.is_pile { "━━ " } else { "   " }),
    run(unicode.pad_end(belt.name, measures.name), style),
    run("{look.tons(flow).pad_start(flow_width)} ", Style { ..style, bold: true }),
    run(look.bars(riding, measures.top, riding.size, 1)[0], Style {
      color: style.color,
      dim: style.color is :usual,
      underline: true,
    }),
    run(" {unicode.pad_end(destination_label(site, belt), measures.destination)}  ", style),
    source,
  ]
}

table tag(condition: Condition) -> Str {
  :silent                      => " ✗ silent"
  :stuck(_)                    => " ✗ stuck"
  :phantom(_)                  => " ✗ off"
  :jumpy                       => " ! jumpy"
  :checked(:off(_, _))         => " ✗ off"
  :checked(:suspect(:far_off)) => " ✗ suspect"
  :checked(:suspect(:spared))  => " ✗ suspect"
  :checked(:suspect(:in_use))  => " ! suspect"
  :checked(:unchecked)         => " unchecked"
  :checked(:agrees)            => ""
}
