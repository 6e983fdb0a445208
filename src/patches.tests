import ./grid { Corners, ltrb, pixels }

// Expects each pixel of `whole` to be in one patch of the highest opaque window there, if any.
fn check_patches(whole: Rect, windows: [Window]) {
  var scene = Scene.new(whole), patches = Patches.empty()
  for window in windows { scene.push(window) }
  patches.find(whole, scene)
  expect patches.found.all(patch => not patch.rect.is_empty())
  for pixel in pixels() {
    levels = patches.found.filter(patch => patch.rect.has(pixel)).map(patch => patch.level)
    top = windows.find_last_where(window => window.is_opaque and window.rect.has(pixel))
    expect levels == if whole.has(pixel) and top is some(level) { [level] } else { [] }
  }
}

test "each pixel goes to the opaque window that shows there" (
  whole: Corners,
  stack: List<(Corners, Bool)>,
) {
  windows = stack.map(((corners, is_opaque)) => Window { id: 0, rect: corners.rect(), is_opaque })
  check_patches(whole.rect(), windows)
}

test "windows are found in every block of occluders" {
  windows = List.filled_by(each(31, 32, 33, 64, 65, 100), at => {
    (x, y) = (i32(at % 10), i32(at / 10))
    Window { id: u64(at), rect: ltrb(x - 1, y - 1, x + 1, y + 1), is_opaque: true }
  })

  check_patches(ltrb(-2, -2, 10, 10), windows)
}
