import ./rect { Rect }

fn windows_to(count: Size) -> List<Window> {
  List.filled_by(count, at => Window { id: u64(at), rect: Rect.empty(), is_opaque: true })
}

test "a window is found after it has moved, and not after it has closed" {
  var cache = LevelCache.empty(), windows = windows_to(3)
  expect cache.find(2, windows) == 2
  windows.reverse()
  expect cache.find(2, windows) == 0
  expect cache.find(2, windows[1..]) is none
}

test "a level that's too high to remember is still found" {
  var cache = LevelCache.empty()
  windows = windows_to(70_000)
  for _ in 0..2 { expect cache.find(69_999, windows) == 69_999 }
}
