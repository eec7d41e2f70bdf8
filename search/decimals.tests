fn simplest_text(kind: Kind, low: F64, high: F64) -> Text {
  near = to_scale(kind, (low + high) / 2.0)
  guess = simplest(kind, to_scale(kind, low), to_scale(kind, high), near) else return "none"
  "{guess.number}"
}

expect simplest_text(:additive, -3.0, 900.0) == "0"
expect simplest_text(:additive, -1310.0, -1249.0) == "-1300"
expect simplest_text(:additive, 12.31, 12.33) == "12.32"
expect simplest_text(:multiplicative, 0.9, 20.0) == "1"
expect simplest_text(:multiplicative, 1.215, 1.255) == "1.25"
expect simplest_text(:multiplicative, 0.000_071, 0.000_072_5) == "0.000072"
expect simplest_text(:multiplicative, 1e30, 2e30) == "none"
