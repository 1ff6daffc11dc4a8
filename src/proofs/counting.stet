// Lemmas about counting a stencil's pixels a word at a time.
part of stencil

proof fn ones_are_set_bits(bits: u64) {
  decreases bits
  claim bits.count_ones() == range_list(0, word_pixels).count(k => has_bit(bits, k))

  if bits != 0 {
    rest = masks.clear_first_set_bit(bits)
    ones_are_set_bits(rest)
    clearing_a_bit_takes_one(bits)
    count_differs_at(
      range_list(0, word_pixels),
      masks.first_set_bit(bits),
      k => has_bit(bits, k),
      k => has_bit(rest, k),
    )
  }
}

proof fn word_counts_on(stencil: [u64], word: Int, done: Int) {
  require 0 <= word < stencil.size, 0 <= done <= word_pixels
  decreases done
  claim count_below(stencil, word_pixels * word + done)
    == count_below(stencil, word_pixels * word)
      + range_list(0, done).count(k => has_bit(stencil[word], k))

  if done > 0 { word_counts_on(stencil, word, done - 1) }
}

proof fn word_adds_its_ones(stencil: [u64], word: Int) {
  require 0 <= word < stencil.size
  claim count_below(stencil, word_pixels * (word + 1))
    == count_below(stencil, word_pixels * word) + stencil[word].count_ones()

  ones_are_set_bits(stencil[word])
  word_counts_on(stencil, word, word_pixels)
}
