// Sets of stream offsets or packet numbers, kept as runs.

// The numbers from start up to end, which isn't included.
pub data Span { start: Size, end: Size } where start < end

pub fn Span.size(self) -> Size { @end - @start }

pub type Spans { pub readonly runs: List<Span> = [] }
  // The runs are in rising order, with a gap between each and the next.
  claim every later in 0..@runs.size {
    every earlier in 0..later { @runs[earlier].end < @runs[later].start }
  }

pub spec fn Spans.covers(self, number: Int) -> Bool {
  any run in @runs { run.start <= number < run.end }
}

pub spec fn Spans.is_within(self, start: Int, end: Int) -> Bool {
  every run in @runs { start <= run.start and run.end <= end }
}

pub fn Spans.new() -> Spans { Spans {} }

pub fn Spans.has(self, number: Size) -> Bool {
  @runs.get(@runs.partition_point(run => run.end <= number)) is some(run) and run.start <= number
}

pub fn Spans.add(edit self, span: Span) {
  claim never panics
  claim every number: Size {
    @covers(number) == ((old self).covers(number) or span.start <= number < span.end)
  }

  claim every start: Size {
    every end: Size {
      if (old self).is_within(start, end) and start <= span.start and span.end <= end {
        @is_within(start, end)
      }
    }
  }

  first = @runs.partition_point(run => run.end < span.start)
  touched = @runs[first..].partition_point(run => run.start <= span.end)
  if touched == 0 { return @runs.insert(first, span) }

  end = max(span.end, @runs[first + touched - 1].end)
  @runs[first] = Span { start: min(span.start, @runs[first].start), end }
  @runs.remove_range(first + 1, first + touched)
}

pub fn Spans.remove_before(edit self, number: Size) {
  claim never panics
  claim every other: Size {
    @covers(other) == ((old self).covers(other) and other >= number)
  }

  claim every start: Size {
    every end: Size {
      if (old self).is_within(start, end) { @is_within(max(start, number), end) }
    }
  }

  @runs.remove_range(0, @runs.partition_point(run => run.end <= number))
  if @runs.first() is some(run) and run.start < number {
    @runs[0] = Span { start: number, end: run.end }
  }
}

pub fn Spans.keep_last_runs(edit self, count: Size) {
  if @runs.size > count { @runs.remove_range(0, @runs.size - count) }
}
