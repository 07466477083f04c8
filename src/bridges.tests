import ./helpers { bridge }

fn span_size(from: Str, to: Str) -> Int? { bridge(from, to).span(layout.first())?.size }

test "a bridge crosses up to three squares of water, in either direction" {
  expect span_size("A8", "B1") == 0
  expect span_size("F3", "G1") == 1
  expect span_size("A8", "E8") == 2 and span_size("E8", "A8") == 2
  expect span_size("B8", "D1") == 3
  expect span_size("E8", "D3") is none
}

test "a bridge is straight, joins two rafts, and passes over none" {
  expect span_size("E8", "B7") is none
  expect span_size("A1", "A2") is none and span_size("A1", "A1") is none
  expect span_size("A7", "B1") is none
}
