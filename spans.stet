// A set of spans that don't overlap, such as a zone's blocks or its holes. It's only kept for the
// proofs, which say that the real bitmaps agree with it, so it takes no time or memory.
import ./units { max_granules }

pub spec data Span { start: Int, size: Int }

pub spec fn Span.end(self) -> Int { @start + @size }

pub spec fn Span.covers(self, at: Int) -> Bool { @start <= at < @start + @size }

pub spec fn Span.is_apart_from(self, other: Span) -> Bool {
  @start + @size <= other.start or other.start + other.size <= @start
}

pub type Spans { all: ProofOnly<List<Span>> = proof_only([]) }
  claim every span in @all {
    span.start >= 0 and span.size >= 1 and span.end() <= max_granules
  }
  claim every a in @all {
    every b in @all { a == b or a.is_apart_from(b) }
  }

// There's nothing to compare as the program runs, so claims have to use `identical`.
pub Spans is Equal {
  fn equals(self, _other: Spans) -> Bool { true }
}

pub fn Spans.new() -> Spans {
  claim every at: Int { result.covering(at) is none }

  Spans {}
}

// The span that a position is in.
pub spec fn Spans.covering(self, at: Int) -> Span? {
  opaque

  claim if result is some(span) {
    span.start >= 0 and span.covers(at) and span.end() <= max_granules
  }

  @all.first_where(span => span.covers(at))
}

pub spec fn Spans.covers(self, at: Int) -> Bool { @covering(at) is not none }

pub spec fn Spans.has(self, start: Int, size: Int) -> Bool {
  @covering(start) == Span { start, size }
}

pub spec fn Spans.starts_at(self, at: Int) -> Bool {
  @covering(at) is some(span) and span.start == at
}

// The size of the span that starts at a position, or else 0.
pub spec fn Spans.size_at(self, at: Int) -> Int {
  if @covering(at) is some(span) and span.start == at { span.size } else { 0 }
}

pub spec fn Spans.is_with(self, before: Spans, start: Int, size: Int) -> Bool {
  every at: Int {
    @covering(at)
      == if start <= at < start + size { Span { start, size } } else { before.covering(at) }
  }
}

pub spec fn Spans.is_without(self, before: Spans, start: Int, size: Int) -> Bool {
  every at: Int {
    @covering(at) == if start <= at < start + size { none } else { before.covering(at) }
  }
}

// The span at `start` has been cut down to its first `kept` positions, or is gone if that's 0.
pub spec fn Spans.is_cut_from(self, before: Spans, start: Int, size: Int, kept: Int) -> Bool {
  every at: Int {
    @covering(at)
      == if start <= at < start + kept {
        some(Span { start, size: kept })
      } else if start <= at < start + size {
        none
      } else {
        before.covering(at)
      }
  }
}

pub spec fn Spans.ends_below(self, limit: Int) -> Bool {
  every at: Int {
    if @covering(at) is some(span) { span.end() < limit }
  }
}

pub spec fn Spans.never_touch(self) -> Bool {
  every at: Int {
    every next: Int {
      if @covering(at) is some(span) and @covering(next) is some(other) {
        span.end() != other.start
      }
    }
  }
}

pub spec fn Spans.is_clear(self, start: Int, end: Int) -> Bool {
  every at in start..end { @covering(at) is none }
}

// All of a span's positions are in that span, and so in no other.
pub proof fn spans_are_whole(spans: Spans, at: Int, other: Int) {
  about spans.covering(at), spans.covering(other)
  claim if spans.covering(at) is some(span) and span.covers(other) { spans.covering(other) == span }
}

internal inline fn Spans.add(edit self, start: Size, size: Size) {
  proved require size >= 1 and start + size <= max_granules and @is_clear(start, start + size)
  claim @is_with(old self, start, size)

  prove every span in @all { span.is_apart_from(Span { start, size }) } by {
    unfold @covering(max(span.start, start))
  }

  @all = proof_only(@all + [Span { start, size }])
}

internal inline fn Spans.remove(edit self, start: Size, size: Size) {
  proved require @has(start, size)
  claim @is_without(old self, start, size)

  @all = proof_only(@all.filter(span => span != Span { start, size }))
}

internal inline fn Spans.cut(edit self, start: Size, size: Size, kept: Size) {
  proved require @has(start, size) and kept <= size
  claim @is_cut_from(old self, start, size, kept)

  @remove(start, size)
  if kept > 0 { @add(start, kept) }
}
