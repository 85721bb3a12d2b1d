// Decides how to draw what's too narrow to see. Two years have 17,520 hours, and a chart or a
// ribbon has some hundreds of pixels, so there are three remedies, each for something narrower than
// the last:
//
// - `dots_in` finds the runs of hours that would be missed, so that they can be drawn as dots.
// - `cover` closes the breaks that wouldn't show, in a chart's hatching and among a ribbon's dots.
// - `bars_in` puts a ribbon's like hours together, where their order wouldn't show.
//
// The first adds to what's seen, and the other two only keep a drawing small. All three take an
// entry for every hour of the records, and their hours count from the start of the records.
import ./exposure { Verdict }
import ./runs { Run, runs_of }
import ./span { Span }

// Each remedy's width is one of this many equal parts of the period that's shown.
const dot_parts = 200    // A few pixels.
const break_parts = 500  // About a pixel.
const bar_parts = 1000   // Less than a pixel.

// Returns whether each hour is in a run that needs a dot on a chart of `period`. A single hour
// always does, as the chart may be on a phone.
pub fn dots_in(is_drawn: [Bool], period: Span) -> List<Bool> {
  longest = period.hours().ceil_div(dot_parts)
  var is_dot = List.filled(is_drawn.size, false)
  for run in runs_of(is_drawn) {
    shown = run.span.shared_with(period) else continue
    if run.value and shown.hours() <= longest { is_dot[shown.from..shown.until].fill(true) }
  }

  is_dot
}

// Returns stretches that cover the wanted hours on a chart of `period`. They run on through any
// break that's too narrow to see, so that a chart has at most a few hundred.
pub fn cover(is_wanted: [Bool], period: Span) -> List<Span> {
  // No wanted hour is left out, and each stretch begins and ends with one.
  claim every hour, wanted in is_wanted {
    if wanted {
      any span in result { span.from <= hour < span.until }
    }
  }

  claim every span in result {
    0 <= span.from
      and span.until <= is_wanted.size
      and is_wanted[span.from]
      and is_wanted[span.until - 1]
  }

  var spans = List<Span>()
  for hour, wanted in is_wanted {
    if not wanted { continue }
    if spans.last() is some(last) and (hour - last.until) * break_parts < period.hours() {
      spans[spans.size - 1].until = hour + 1
    } else {
      spans.push(Span { from: hour, until: hour + 1 })
    }
  }

  spans
}

// Returns the bars of a ribbon of `period`. Each part has at most one of each verdict, which
// matters when the browser's Find has every row of the ranking drawn.
pub fn bars_in(verdicts: [Verdict], period: Span) -> List<Run<Verdict>> {
  var grouped = List<Verdict>()
  for part in verdicts[period.from..period.until].chunks(period.hours().ceil_div(bar_parts)) {
    for verdict in Verdict.all { grouped.grow_by(part.count(it => it == verdict), verdict) }
  }

  runs_of(grouped).map(run => {
    span = Span { from: period.from + run.span.from, until: period.from + run.span.until }
    Run { span, value: run.value }
  })
}
