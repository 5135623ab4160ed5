test "at every size, tiles cover the paint, and each is cut off well inside it and the last" {
  for length in 1..=8000 {
    found = spans(length)
    expect found[0].shown_from == 0 and found[0].start == 0 and found[found.size - 1].end == length
    for at, span in found {
      expect span.shown_from < span.end and span.end - span.start <= side
      if at > 0 {
        expect span.start + 64 <= span.shown_from <= found[at - 1].end - 64
      }
    }
  }
}
