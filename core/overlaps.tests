import random { Rng }

// A span of up to four steps, somewhere in the first or last 16 steps of the largest grid.
fn random_span(edit rng: Rng, origin: Int, step: Int) -> Span {
  start = rng.below(13)
  Span(origin + start * step, origin + (start + 1 + rng.below(4)) * step)
}

test "areas overlap just when some two of them do" (seed: u64) {
  var rng = random.new(seed), areas = List<Area>()
  step = rng.choice([1, 3, max_lines / 16]) else panic("no choices")
  origin = rng.below(2) * (max_lines - 16 * step)
  for _ in 0..40 {
    area = Area { rows: random_span(edit rng, origin, step), columns: random_span(edit rng, 0, 1) }
    is_apart = areas.all(other => other.overlap(area) is none)
    expect have_no_overlap((areas + [area]).sorted_by(one => one.columns.start)) == is_apart
    if is_apart { areas.push(area) }
  }
}
