// Plants and helpers that the tests share.
import ./input { Plant }

pub const town_file: Str = embed "../examples/town.json"

pub fn town() -> Plant {
  input.parse(town_file) catch e { panic("{e}") }
}

// Whether `value` is within `fraction` of `expected`.
pub fn is_close(value: F64, expected: F64, fraction: F64) -> Bool {
  (value - expected).abs() <= fraction * expected.abs()
}
