// An object's hours in one strip, colored by how each was judged.
import ../exposure { Verdict }
import ../life { Life }
import ../plot { cover, specks_in }
import ../runs { spans_where }
import ../span { Span }

// Each of this many parts of a ribbon is narrower than a pixel.
const most_parts = 1000

pub view Ribbon(life: Life, period: Span) {
  verdicts = life.verdicts()
  shown = grouped(verdicts[period.from..period.until])

  // The hatched background shows through wherever the hours are unknown.
  <svg
    class="ribbon hatched"
    viewBox="{period.from} 0 {period.hours()} 1"
    preserveAspectRatio="none"
    aria-hidden="true"
  >
    <path class="within" d={bars(shown, :within, period)}/>
    <path class="damp" d={bars(shown, :damp, period)}/>
    <path class="dry" d={bars(shown, :dry, period)}/>
    <path class="dots too-damp" d={dots(verdicts, :damp, period, 0.25)}/>
    <path class="dots too-dry" d={dots(verdicts, :dry, period, 0.75)}/>
  </svg>
}

// Puts like hours together within each part. That looks the same and takes few bars, which matters
// when the browser's Find has every row of the ranking drawn.
fn grouped(verdicts: [Verdict]) -> List<Verdict> {
  var hours = List<Verdict>()
  for part in verdicts.chunks(verdicts.size.ceil_div(most_parts)) {
    for verdict in Verdict.all { hours.grow_by(part.count(it => it == verdict), verdict) }
  }

  hours
}

// `shown` has the period's hours alone.
fn bars(shown: [Verdict], wanted: Verdict, period: Span) -> Text {
  spans = spans_where(shown, verdict => verdict == wanted)
  spans.map(span => "M{period.from + span.from} 0V1H{period.from + span.until}V0Z").join("")
}

// Marks the spells whose bars are too thin to see. A mark is wider than its hours, so it takes only
// half of the ribbon's height, and the unknown hours beside it still show.
fn dots(verdicts: [Verdict], wanted: Verdict, period: Span, down: F64) -> Text {
  specks = specks_in(verdicts.map(verdict => verdict == wanted), period)
  cover(specks, period).map(span => "M{span.from} {down}H{span.until}").join("")
}

pub view Legend() {
  <p class="legend muted">
    <span><i class="swatch within"></i>"Within limits"</span>
    <span><i class="swatch damp"></i>"Too damp"</span>
    <span><i class="swatch dry"></i>"Too dry"</span>
    <span><i class="swatch hatched"></i>"Unknown"</span>
  </p>
}
