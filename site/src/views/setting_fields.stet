// The field of each setting, with what it says of an entry that formats/typed.stet refuses.
import widgets/toasts
import ../formats/typed
import ../project
import ../rules/settings { Settings }
import ./inputs { NumberInput, TextInput }

pub view SlicesField() {
  <label class="sentence">"Slices" <NumberInput setting={:slices}/></label>
}

pub view StuckRuleFields() {
  <p class="sentence">
    "A sensor is stuck if its counts stay the same for at least "
    <NumberInput setting={:stuck_samples} label="Least samples"/>
    " samples and "
    <NumberInput setting={:stuck_minutes} label="Least minutes"/>
    " minutes."
  </p>
}

pub view PeriodField() {
  fn enter(text: Str) {
    if text.is_empty() {
      project.adjust(it => it.period_minutes = none)
      return
    }

    save_or_refuse(
      typed.read_period(text),
      (it, minutes) => it.period_minutes = minutes,
      "The orbit period has to be blank, or from 20 to 100,000 minutes with up to three decimals.",
    )
  }

  <FieldWithUnit
    label="Orbit period"
    unit="minutes"
    inputmode="decimal"
    placeholder="median"
    text={project.settings.period_minutes?.text().without_trailing_zeros() else ""}
    on.change={enter(value)}
  />
}

pub view SettlingField() {
  <FieldWithUnit
    label="Settling time"
    unit="minutes"
    inputmode="numeric"
    text="{project.settings.settling_minutes}"
    on.change={save_or_refuse(
      typed.read_settling(value),
      (it, minutes) => it.settling_minutes = minutes,
      "The settling time has to be whole minutes from 0 to 100,000.",
    )}
  />
}

pub view SmoothingField() {
  <label class="sentence">
    "Smoothing"
    <TextInput
      inputmode="numeric"
      title="An odd number of slices from 1 to 15, where 1 is off"
      text="{project.settings.smoothing}"
      on.change={save_or_refuse(
        typed.read_smoothing(value),
        (it, slices) => it.smoothing = slices,
        "The smoothing has to be an odd whole number of slices from 1 to 15.",
      )}
    />
  </label>
}

pub view ToleranceField() {
  <FieldWithUnit
    label="Tolerance"
    unit="°C"
    inputmode="decimal"
    text={project.settings.tolerance.text().without_trailing_zeros()}
    on.change={save_or_refuse(
      typed.read_tolerance(value),
      (it, degrees) => it.tolerance = degrees,
      "The tolerance has to be from 0 to 100 °C, with up to three decimals.",
    )}
  />
}

// No screen has two of these, so they can share an id.
view FieldWithUnit(label: Str, unit: Str, text: Text, on.change: Text, ...input) {
  <label class="sentence wide">
    {label}
    <TextInput
      ...
      aria-label={label}
      aria-describedby="setting-unit"
      text={text}
      on.change={on.change(value)}
    />
    <span id="setting-unit">{unit}</span>
  </label>
}

fn save_or_refuse<T: Copy>(entry: T?, set: pure fn(edit Settings, T), refusal: Str) {
  match entry {
    some(accepted) => project.adjust(it => set(edit it, accepted))
    none => toasts.show(refusal, kind: :error)
  }
}
