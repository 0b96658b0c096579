// Says quickly whether a span touches any of many others, and what they leave of it.
import ./grid { Index, Span }

// The spans in order of their starts, each stretched to the furthest end of those before it.
pub type Shadow { reaches: List<Span> }
  claim every i, later in @reaches {
    every j in 0..i {
      @reaches[j].start <= later.start and @reaches[j].end <= later.end
    }
  }

pub fn Shadow.of(take spans: List<Span>) -> Shadow {
  claim every span in old spans { result.hides(span) }
  claim every line: Index {
    result.has(line) == any span in old spans { span.has(line) }
  }

  spans.sort_by(span => span.start)
  var reaches = List<Span>(), furthest = 0
  for span in spans {
    furthest = max(furthest, span.end)
    reaches.push(Span(span.start, furthest))
  }

  Shadow { reaches }
}

// Whether `lines` overlaps one of the spans, or is next to one.
pub fn Shadow.touches(self, lines: Span) -> Bool {
  claim every span: Span {
    if @hides(span) and span.start <= lines.end and lines.start <= span.end { result }
  }

  count = @reaches.partition_point(reach => reach.start <= lines.end)
  count > 0 and @reaches[count - 1].end >= lines.start
}

// Returns the parts of `lines` that are in none of the spans.
pub fn Shadow.uncovered(self, lines: Span) -> List<Span> {
  claim every line: Index {
    (any part in result { part.has(line) }) == (lines.has(line) and not @has(line))
  }

  var uncovered = List<Span>(), start = lines.start
  first = @reaches.partition_point(reach => reach.end <= lines.start)
  for at in first..@reaches.size {
    invariant lines.start <= start and every i in 0..at { @reaches[i].end <= start }
    invariant every line: Index {
      (any part in uncovered { part.has(line) })
        == (lines.has(line) and line < start and not @has(line))
    }

    reach = @reaches[at]
    if reach.start >= lines.end { break }
    if start < reach.start { uncovered.push(Span(start, reach.start)) }
    start = max(start, reach.end)
  }

  if start < lines.end { uncovered.push(Span(start, lines.end)) }
  uncovered
}

pub spec fn Shadow.hides(self, span: Span) -> Bool {
  any reach in @reaches { reach.encloses(span) }
}

pub spec fn Shadow.has(self, line: Int) -> Bool {
  any reach in @reaches { reach.has(line) }
}
