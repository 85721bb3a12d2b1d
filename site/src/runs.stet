// Groups neighboring hours that have something in common.
import ./span { Span }

pub data Run<T> { span: Span, value: T }

// `values` has an entry for each hour.
pub fn runs_of<T: Equal + Copy + Owned>(values: [T]) -> List<Run<T>> {
  var runs = List<Run<T>>(), from = 0
  for hour, value in values {
    if hour + 1 == values.size or values[hour + 1] != value {
      runs.push(Run { span: Span { from, until: hour + 1 }, value })
      from = hour + 1
    }
  }

  runs
}

expect runs_of([1, 1, 0, 1]).map(run => run.span)
  == [Span { from: 0, until: 2 }, Span { from: 2, until: 3 }, Span { from: 3, until: 4 }]

test "the runs spell out the hours that they came from" (values: List<Bool>) {
  expect runs_of(values).flat_map(run => List.filled(run.span.hours(), run.value)) == values
}
