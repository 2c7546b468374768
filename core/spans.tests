type Number = Int where 0 <= it < 40
type Length = Int where 1 <= it <= 8
type Step = add(Number, Length) | remove_before(Number)

test "Spans agree with a flag for each number" (steps: List<Step>) {
  var spans = Spans.new(), flags = [false; 48]
  for step in steps {
    match step {
      :add(start, length) => {
        spans.add(Span { start, end: start + length })
        flags[start..start + length].fill(true)
      }
      :remove_before(number) => {
        spans.remove_before(number)
        flags[..number].fill(false)
      }
    }

    for number, flag in flags { expect spans.has(number) == flag }
    for i in 1..spans.runs.size { expect spans.runs[i - 1].end < spans.runs[i].start }
  }
}

test "only the highest runs are kept" {
  var spans = Spans.new()
  for start in [5, 1, 3] { spans.add(Span { start, end: start + 1 }) }
  spans.keep_last_runs(2)
  expect spans.runs == [Span { start: 3, end: 4 }, Span { start: 5, end: 6 }]
}
