// A lemma about a word's bits, for both stencils and marks.
import masks

pub proof fn clearing_a_bit_takes_one(bits: u64) {
  require bits != 0
  claim masks.clear_first_set_bit(bits).count_ones() == bits.count_ones() - 1 by bits
}
