// The claims on `Span.stop_at_first` are proved for the tests that this package passes it. So
// here's one that stands for them all, since the prover can assume nothing about its answers.

import ./engine/stops
import ./kernels { Span }

pub port AnyTest {
  matches(x: Int) -> Bool
}

pub fn search_with_any_test(span: Span) {
  // The caller's own test sees each index once, in order, and none after it has matched.
  claim before AnyTest.matches(x) { x == span.from + AnyTest.matches.calls.size and x < span.to }
  claim before AnyTest.matches { not AnyTest.matches returned true }

  // The loop is stopped if it matches and only then, and at that index.
  claim before stops.stop_at(position) {
    last AnyTest.matches(x) returned true and position == span.position + (x - span.from)
  }

  claim (stops.stop_at called) == (AnyTest.matches returned true)

  span.stop_at_first(x => AnyTest.matches(x))
}
