// The materials, each of which applies the museum's limits for it.
import ../focus
import ../records
import ../wording { allowed_range }

pub view Materials() {
  <div class="materials" role="group" aria-label="Materials">
    <span class="muted">"Apply the limits for"</span>
    for position, material in records.museum.materials key position {
      <button aria-pressed={focus.material == position} on.click={focus.toggle_material(position)}>
        "{material.name} " <small>{allowed_range(material.limits)}</small>
      </button>
    }
    if focus.material is some(position) {
      <button class="link" on.click={focus.toggle_material(position)}>"All materials"</button>
    }
  </div>
}
