// The page's state: what was pasted, how it's to be processed, and all that follows from those.
import ./example/example
import ./formats/dumps
import ./formats/shadows
import ./formats/tables
import ./rules/analysis { Settings, Tally }

pub var sources = example.sources()
pub var settings = Settings {}

// Each source has a live value of its own, so that editing one doesn't read the others again.
pub live all_dumps = @sources.dumps
live calibration_text = @sources.calibration
live shadows_text = @sources.shadows

pub live contents = List.filled_by(@all_dumps.size, at => dumps.read(@all_dumps[at].text, at))
pub live calibration = tables.read_calibration(@calibration_text)
pub live shadow_times = shadows.read(@shadows_text)

pub live plan = analysis.plan_for(@shadow_times.entries, @settings)
pub live period = @plan.orbits.period()

pub live sensors = analysis.process_all(
  @contents.map(one => one.by_sensor),
  @calibration.by_sensor,
  @plan,
  @settings,
)

pub live tally = Tally.of(@sensors)

// How much of an orbit is in shadow, or 0 if no exits were given.
pub live shadow_share = match (@shadow_times.typical_length(), @period) {
  (some(shadow), some(orbit)) if shadow < orbit => F64(shadow) / F64(orbit)
  else => 0.0
}
