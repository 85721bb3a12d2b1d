// An object's hours in one strip, colored by how each was judged.
import ../life { Life }
import ../plot { ribbon_paths }
import ../span { Span }

pub view Ribbon(life: Life, period: Span) {
  paths = ribbon_paths(life.verdicts(), period)

  // The hatched background shows through wherever the hours are unknown.
  <svg
    class="ribbon hatched"
    viewBox="{period.from} 0 {period.hours()} 1"
    preserveAspectRatio="none"
    aria-hidden="true"
  >
    <path class="within" d={paths.within}/>
    <path class="damp" d={paths.damp}/>
    <path class="dry" d={paths.dry}/>
    <path class="dots too-damp" d={paths.damp_dots}/>
    <path class="dots too-dry" d={paths.dry_dots}/>
  </svg>
}

pub view Legend() {
  <p class="legend muted">
    <span><i class="swatch within"></i>"Within limits"</span>
    <span><i class="swatch damp"></i>"Too damp"</span>
    <span><i class="swatch dry"></i>"Too dry"</span>
    <span><i class="swatch hatched"></i>"Unknown"</span>
  </p>
}
