// An object's hours in one strip, colored by how each was judged.
import ../exposure { Verdict }
import ../ranking { Life }
import ../runs { spans_where }
import ../span { Span }

pub view Ribbon(life: Life, period: Span) {
  live verdicts = life.verdicts()
  live within = bars(@verdicts, :within)
  live damp = bars(@verdicts, :damp)
  live dry = bars(@verdicts, :dry)

  // The hatched background shows through wherever the hours are unknown.
  <svg
    class="ribbon hatched"
    viewBox="{period.from} 0 {period.hours()} 1"
    preserveAspectRatio="none"
    aria-hidden="true"
  >
    <path class="within" d={@within}/>
    <path class="damp" d={@damp}/>
    <path class="dry" d={@dry}/>
  </svg>
}

fn bars(verdicts: [Verdict], wanted: Verdict) -> Text {
  spans = spans_where(verdicts, verdict => verdict == wanted)
  spans.map(span => "M{span.from} 0V1H{span.until}V0Z").join("")
}

pub view Legend() {
  <p class="legend muted">
    <span><i class="swatch within"></i>"Within limits"</span>
    <span><i class="swatch damp"></i>"Too damp"</span>
    <span><i class="swatch dry"></i>"Too dry"</span>
    <span><i class="swatch hatched"></i>"Unknown"</span>
  </p>
}
