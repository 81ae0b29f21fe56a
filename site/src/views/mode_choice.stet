// The mode that Fold shows, which its curves, its figures and its shading all follow.
import ../project
import ../rules/parts
import ../rules/pipeline { Sensor }

var wanted = ""

// It's none for all modes together.
pub live mode: Text? = project.mode_names.first_where(name => name == @wanted)

pub live sensors: List<Sensor> = match @mode {
  some(name) => parts.of_modes(project.sensors, [name], project.orbit_modes, project.plan)
    .map(part => part.sensor)
  none => project.sensors
}

live shadow_length = match @mode {
  some(name) => project.shadow_times.typical_length_where(entry => {
    project.plan.orbits.find(entry) is some(at) and project.orbit_modes[at] == name
  })
  none => project.shadow_times.typical_length()
}

// How much of an orbit is in shadow, or 0 if no exits were given.
pub live shadow_share = match (@shadow_length, project.period) {
  (some(shadow), some(orbit)) if shadow < orbit => F64(shadow) / F64(orbit)
  else => 0.0
}

pub view ModeChoice() {
  if project.mode_names.is_empty() { return }

  <label class="sentence mode-choice">
    "Mode"
    <select aria-label="Mode" value={@mode else ""} on.change={@wanted = value}>
      <option value="">"All modes together"</option>
      for name in project.mode_names { <option value={name}>{name}</option> }
    </select>
  </label>
}
