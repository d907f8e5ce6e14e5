fn spans_of(values: [F64]) -> List<F64?> {
  blur_spans(Features.of(values.map(value => List.filled(1, value))))
}

test "only twins are blurred, and not if there's nothing else" {
  expect spans_of([0.0, 0.0, 1.0, 2.0]).map(span => span is none) == [false, false, true, true]
  expect spans_of([3.0, 3.0, 3.0]).all(span => span is none)
}

test "a lone item between two kinds narrows their blur only to keep clear of it" {
  usual = spans_of([0.0, 0.0, 1.0, 1.0])
  expect spans_of([0.0, 0.0, 1.0, 1.0, each(0.01, 0.5)])[..4] == usual

  // These features are left at their own scale.
  expect spans_of([0.0, 0.0, 1.0, 1.0, 1.0 / 1024.0])[0] == 0.25 / 1024.0
}
