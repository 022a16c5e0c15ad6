// Lays the yard out down the screen, with a row for each feed, junction and belt.
//
// A place's belts are listed under it. The one to the next place runs straight down the spine,
// those to piles branch off to the right, and the rest go around by lanes on the left.
import ./yard { Yard }

pub type Row = place(Size) | belt(Size) | gap

// `links` has a bit for each side of the cell that a line leaves by.
pub data Cell { links: u8 = 0, belt: Size? = none }

pub const up: u8 = 1
pub const down: u8 = 2
pub const left: u8 = 4
pub const right: u8 = 8
pub const lane_width = 5

const glyphs = [" ", "╹", "╻", "┃", "╸", "┛", "┓", "┫", "╺", "┗", "┏", "┣", "━", "┻", "┳", "╋"]

pub fn Cell.glyph(self) -> Str { glyphs[@links] }

// Each row's cells are its lanes, a column for arrowheads, and then the spine.
pub type Diagram { pub readonly rows: List<Row>, pub readonly cells: List<List<Cell>> }

// The rows that a belt's lane joins.
data Detour { belt: Size, top: Size, bottom: Size, lane: Size = 0 }

// If it's roomy, there's a gap above each place.
pub fn Diagram.new(site: Yard, is_roomy: Bool) -> Diagram {
  (rows, straight) = list_rows(site, is_roomy)
  detours = plan_detours(site, rows, straight)
  lane_count = detours.map(detour => detour.lane + 1).max() else 0
  spine = lane_count * lane_width + 1
  cells = List.filled(rows.size, List.filled(spine + 1, Cell {}))
  var diagram = Diagram { rows, cells }

  for at, belt in site.belts {
    row = row_of(diagram.rows, :belt(at))
    end = if straight.has(at) { row_of(diagram.rows, :place(belt.to)) } else { row }
    diagram.draw_down(spine, row_of(diagram.rows, :place(belt.from)), end, none)
    if site.places[belt.to].kind.is_pile { diagram.link(row, spine, right, none) }
  }

  for detour in detours {
    column = (lane_count - 1 - detour.lane) * lane_width
    diagram.draw_down(column, detour.top, detour.bottom, detour.belt)
    diagram.draw_across(detour.top, column, spine, detour.belt)
    diagram.draw_across(detour.bottom, column, spine, detour.belt)
  }

  diagram
}

// Returns the rows, and the belts that run straight down.
fn list_rows(site: Yard, is_roomy: Bool) -> (List<Row>, List<Size>) {
  places = site.flow_order.filter(place => not site.places[place].kind.is_pile)
  var rows = List<Row>(), straight = List<Size>()
  for position, place in places {
    if is_roomy and position > 0 { rows.push(:gap) }
    rows.push(:place(place))
    onward =
      site.belts.find_where(belt => belt.from == place and places.get(position + 1) == belt.to)
    for at, belt in site.belts {
      if belt.from == place and onward != at { rows.push(:belt(at)) }
    }

    if onward is some(at) {
      rows.push(:belt(at))
      straight.push(at)
    }
  }

  (rows, straight)
}

// Gives shorter detours the lanes nearer the spine, and returns them from the spine outward.
fn plan_detours(site: Yard, rows: [Row], straight: [Size]) -> List<Detour> {
  var wanted = List<Detour>(), placed = List<Detour>()
  for at, belt in site.belts {
    if straight.has(at) or site.places[belt.to].kind.is_pile { continue }
    (start, end) = (row_of(rows, :belt(at)), row_of(rows, :place(belt.to)))
    wanted.push(Detour { belt: at, top: min(start, end), bottom: max(start, end) })
  }

  for detour in wanted.sorted_by(each => each.bottom - each.top) {
    var lane: Size = 0
    while placed.any(
      other => other.lane == lane and other.top <= detour.bottom and detour.top <= other.bottom
    ) {
      lane += 1
    }

    placed.push(Detour { ..detour, lane })
  }

  placed.sorted_by(detour => detour.lane)
}

fn row_of(rows: [Row], row: Row) -> Size {
  rows.find(row) else panic("all but the piles have rows")
}

fn Diagram.link(edit self, row: Size, column: Size, side: u8, belt: Size?) {
  edit cell = @cells[row][column]
  cell = Cell { links: cell.links | side, belt }
}

fn Diagram.draw_down(edit self, column: Size, top: Size, bottom: Size, belt: Size?) {
  for row in top..bottom {
    @link(row, column, down, belt)
    @link(row + 1, column, up, belt)
  }
}

// A line passes behind any lane that it only crosses.
fn Diagram.draw_across(edit self, row: Size, start: Size, spine: Size, belt: Size) {
  @link(row, start, right, belt)
  for column in start + 1..spine {
    if @cells[row][column].links != (up | down) { @link(row, column, left | right, belt) }
  }

  @link(row, spine, left, none)
}
