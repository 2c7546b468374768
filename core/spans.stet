// Sets of stream offsets or packet numbers, kept as runs.

// The numbers from start up to end, which isn't included.
pub data Span { start: Size, end: Size } where start < end

pub fn Span.size(self) -> Size { @end - @start }

// The runs are in rising order, with a gap between each and the next.
pub type Spans { pub readonly runs: List<Span> = [] }

pub fn Spans.new() -> Spans { Spans {} }

pub fn Spans.has(self, number: Size) -> Bool {
  @runs.get(@runs.partition_point(run => run.end <= number)) is some(run) and run.start <= number
}

pub fn Spans.add(edit self, span: Span) {
  first = @runs.partition_point(run => run.end < span.start)
  touched = @runs[first..].partition_point(run => run.start <= span.end)
  if touched == 0 { return @runs.insert(first, span) }

  end = max(span.end, @runs[first + touched - 1].end)
  @runs[first] = Span { start: min(span.start, @runs[first].start), end }
  @runs.remove_range(first + 1, first + touched)
}

pub fn Spans.remove_before(edit self, number: Size) {
  @runs.remove_range(0, @runs.partition_point(run => run.end <= number))
  if @runs.first() is some(run) and run.start < number {
    @runs[0] = Span { start: number, end: run.end }
  }
}

pub fn Spans.keep_last_runs(edit self, count: Size) {
  if @runs.size > count { @runs.remove_range(0, @runs.size - count) }
}
