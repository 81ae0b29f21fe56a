// The setting that smooths every curve's median, and how the page says that it's on.
import widgets/toasts
import ../project
import ../rules/fold { Smoothing }
import ./renewal { SettingField }

pub live is_on = project.settings.smoothing > 1

// What the model is compared with. No slice is taken twice, however large the setting.
pub live compared: Text = if @is_on {
  slices = min(project.settings.smoothing, project.settings.slices)
  "Median (smoothed over {slices.with_noun("slice", "slices")})"
} else {
  "Median"
}

fn read_smoothing(text: Str) -> Smoothing? { Smoothing.of(try text.to_int()) }

fn set_smoothing(typed: Str) {
  slices = read_smoothing(typed) else {
    toasts.show("The smoothing has to be an odd whole number of slices from 1 to 15.", kind: :error)
    return
  }

  project.adjust(it => it.smoothing = slices)
}

pub view SmoothingField() {
  <label class="sentence">
    "Smoothing"
    <SettingField
      inputmode="numeric"
      title="An odd number of slices from 1 to 15, where 1 is off"
      text="{project.settings.smoothing}"
      on.change={set_smoothing(value)}
    />
  </label>
}
