// Lemmas for the claims in pole.stet.
part of pole

proof fn presses_only_push(own: F64, above: F64, below: F64) {
  require above >= 0.0, below >= 0.0

  claim if own + (above - below) < own { below != 0.0 }
  claim if own + (above - below) > own { above != 0.0 }
  claim if below == 0.0 { above - below >= 0.0 }
}
