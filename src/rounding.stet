// Lemmas that rounding keeps floats in order. The prover follows one operand at a time by itself.

pub proof fn larger_sum(a: F64, larger_a: F64, b: F64, larger_b: F64) {
  claim if 0.0 <= a <= larger_a and 0.0 <= b <= larger_b { a + b <= larger_a + larger_b }

  prove if 0.0 <= a <= larger_a and 0.0 <= b <= larger_b { a + b <= a + larger_b }
}

pub proof fn larger_product(a: F64, larger_a: F64, b: F64, larger_b: F64) {
  claim if 0.0 < a <= larger_a and 0.0 < b <= larger_b { 0.0 <= a * b <= larger_a * larger_b }

  prove if 0.0 < a <= larger_a and 0.0 < b <= larger_b { a * b <= a * larger_b }
}
