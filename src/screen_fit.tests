test "page 4 takes the tiles' rows when it needs them, and the keys' only for a target" {
  (needed, has_target, alert_rows, tile_rows, has_keys) = each<(Size, Bool, Size, Size?, Bool)>(
    (14, true, 4, 5, true),
    (15, false, 0, none, true),
    (19, true, 3, none, true),
    (20, true, 3, none, false),
    (20, false, 3, none, true),
    (21, true, 3, none, true),
    (23, true, 0, none, false),
  )
  fit = Fit.for_shifts(24, needed, has_target, alert_rows)
  expect fit.tile_rows == tile_rows and fit.has_keys == has_keys
}
