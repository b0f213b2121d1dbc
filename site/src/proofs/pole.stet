// Lemmas for the claims in pole.stet.
part of pole

proof fn presses_only_push(own: F64, above: F64, below: F64) {
  require above >= 0.0, below >= 0.0

  claim if own + (above - below) < own { below != 0.0 }
  claim if own + (above - below) > own { above != 0.0 }
  claim if below == 0.0 { above - below >= 0.0 }
}

// Riders further apart in the list are further apart on the pole.
proof fn are_in_order(pole: Pole) {
  claim every lower in 0..pole.riders.size {
    every upper in 0..=lower { pole.riders[upper].depth <= pole.riders[lower].depth }
  }
}

proof fn gap_is_free(pole: Pole, index: Size, depth: Int) {
  require index <= pole.riders.size, pole.ceiling(index) <= depth <= pole.floor(index)

  claim is_free(pole.riders, depth)

  are_in_order(pole)
}

proof fn free_is_in_a_gap(pole: Pole, depth: Int) {
  require is_free(pole.riders, depth)

  spec index = pole.riders.find_where(rider => rider.depth > depth) else pole.riders.size
  claim 0 <= index <= pole.riders.size and pole.ceiling(index) <= depth <= pole.floor(index)
}
