test "a span overlaps what shares a letter with it or is inside it, and not what it touches" {
  middle = Span { from: 1, to: 3 }
  (other, overlaps, contains) = each(
    (Span { from: 0, to: 1 }, false, false),
    (Span { from: 0, to: 2 }, true, false),
    (Span { from: 0, to: 4 }, true, false),
    (Span { from: 1, to: 1 }, false, true),
    (Span { from: 1, to: 3 }, true, true),
    (Span { from: 2, to: 2 }, true, true),
    (Span { from: 3, to: 3 }, false, true),
    (Span { from: 3, to: 4 }, false, false),
  )
  expect middle.overlaps(other) == overlaps and other.overlaps(middle) == overlaps
  expect middle.contains(other) == contains
}
