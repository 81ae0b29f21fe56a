// How the page says that smoothing is on.
import ../project

pub live is_on = project.settings.smoothing > 1

// What the model is compared with. No slice is taken twice, however large the setting.
pub live compared: Text = if @is_on {
  slices = min(project.settings.smoothing, project.settings.slices)
  "Median (smoothed over {slices.with_noun("slice", "slices")})"
} else {
  "Median"
}
