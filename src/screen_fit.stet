// How the screen's rows are shared out. From the top, they have the title, the tiles, the page, the
// alerts and the keys.

pub const max_alert_rows = 3
const title_rows = 1
const key_rows = 1

// The tiles are taller on a screen that has this many rows.
const tall_screen_rows = 32
const short_tile_rows = 5
const tall_tile_rows = 7

// `tile_rows` is none if the tiles make way. `page_rows` is what the page can count on with them.
pub data Fit { tile_rows: Size?, page_rows: Int, has_keys: Bool }

// Room is kept for alerts, so that the diagram doesn't change shape when one comes.
pub fn Fit.usual(screen_rows: Size) -> Fit {
  tile_rows = if screen_rows >= tall_screen_rows { tall_tile_rows } else { short_tile_rows }
  Fit { tile_rows, page_rows: room(screen_rows, tile_rows + max_alert_rows), has_keys: true }
}

// For page 4, whose longer column has `needed` rows. The tiles make way if it needs their room, and
// so do the keys if a target's row leaves it just one short. `alert_rows` are those in use now.
pub fn Fit.for_shifts(screen_rows: Size, needed: Size, has_target: Bool, alert_rows: Size) -> Fit {
  usual = Fit.usual(screen_rows)
  if needed <= usual.page_rows { return usual }

  is_one_short = needed == room(screen_rows, alert_rows) + key_rows
  Fit { ..usual, tile_rows: none, has_keys: not (has_target and is_one_short) }
}

// What's left for the page by the title, the keys and so many other rows.
fn room(screen_rows: Size, other_rows: Size) -> Int {
  screen_rows - title_rows - key_rows - other_rows
}
