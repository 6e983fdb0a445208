// Finds a window in the stack by its id, usually without a search.

import ./stack { Window, WindowId }

const hash_bits = 9

// Where a window whose id has each hash was last found. A wrong guess only costs a search, so
// nothing has to keep these up to date.
pub type LevelCache { guesses: [u16; 1 << hash_bits] }

pub fn LevelCache.empty() -> LevelCache { LevelCache { guesses: [0; 1 << hash_bits] } }

pub inline fn LevelCache.find(edit self, id: WindowId, windows: [Window]) -> Size? {
  claim if result is some(level) {
    level < windows.size and windows[level].id == id
  } else {
    identical(self, old self) and every window in windows { window.id != id }
  }

  // Ids are often addresses, whose low bits are alike, so this takes the top bits of a product.
  hash = Int((id *% 0x9e37_79b9_7f4a_7c15) >> (64 - hash_bits))
  guess = @guesses[hash]
  if guess < windows.size and windows[guess].id == id { return guess }

  level = try windows.find_where(window => window.id == id)
  if u16.of(level) is some(small) { @guesses[hash] = small }
  level
}
