// What the operators on words do to each bit.

pub proof fn are_combined(a: u32, b: u32) {
  claim every k in 0..32 { has_bit32(a | b, k) == (has_bit32(a, k) or has_bit32(b, k)) }
  claim every k in 0..32 { has_bit32(a & b, k) == (has_bit32(a, k) and has_bit32(b, k)) }
  claim every k in 0..32 {
    has_bit32(a & ~b, k) == (has_bit32(a, k) and not has_bit32(b, k))
  }
}

pub proof fn bit_is_cleared(word: u32, at: Int) {
  require 0 <= at < 32, has_bit32(word, at)

  spec rest = word ^ (u32(1) << at)
  claim every k in 0..32 { has_bit32(rest, k) == (has_bit32(word, k) and k != at) }
  claim word.count_ones() == rest.count_ones() + 1
  claim (rest == 0) == (word == u32(1) << at)
}

pub proof fn lowest_is_set(word: u32) {
  claim if word == 0 {
    every k in 0..32 { not has_bit32(word, k) }
  } else {
    has_bit32(word, word.trailing_zeros())
  }
}
