// An object's hours in one strip, colored by how each was judged.
import ../exposure { Verdict }
import ../plot { cover, specks_in }
import ../ranking { Life }
import ../runs { spans_where }
import ../span { Span }

pub view Ribbon(life: Life, period: Span) {
  live verdicts = life.verdicts()
  live within = bars(@verdicts, :within)
  live damp = bars(@verdicts, :damp)
  live dry = bars(@verdicts, :dry)

  // The hatched background shows through wherever the hours are unknown.
  <svg
    class="ribbon hatched"
    viewBox="{period.from} 0 {period.hours()} 1"
    preserveAspectRatio="none"
    aria-hidden="true"
  >
    <path class="within" d={@within}/>
    <path class="damp" d={@damp}/>
    <path class="dry" d={@dry}/>
    <path class="dots too-damp" d={dots(@verdicts, :damp, period, 0.25)}/>
    <path class="dots too-dry" d={dots(@verdicts, :dry, period, 0.75)}/>
  </svg>
}

fn bars(verdicts: [Verdict], wanted: Verdict) -> Text {
  spans = spans_where(verdicts, verdict => verdict == wanted)
  spans.map(span => "M{span.from} 0V1H{span.until}V0Z").join("")
}

// Marks the spells whose bars are too thin to see. A mark is wider than its hours, so it takes only
// half of the ribbon's height, and the unknown hours beside it still show.
fn dots(verdicts: [Verdict], wanted: Verdict, period: Span, down: F64) -> Text {
  specks = specks_in(verdicts.map(verdict => verdict == wanted), period)
  cover(specks, period).map(span => "M{span.from} {down}H{span.until}").join("")
}

pub view Legend() {
  <p class="legend muted">
    <span><i class="swatch within"></i>"Within limits"</span>
    <span><i class="swatch damp"></i>"Too damp"</span>
    <span><i class="swatch dry"></i>"Too dry"</span>
    <span><i class="swatch hatched"></i>"Unknown"</span>
  </p>
}
