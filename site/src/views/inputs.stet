// The three kinds of one-line input, for the settings and a dump's name.
//
// A browser keeps an input's undo steps when the page replaces its text, and then applies them to
// the new text, which joins the two. Only a new input has no steps, so each kind uses `renewal`.
import ../project
import ../rules/settings { Settings }

// Gives an input a new `key` whenever it's to show something other than what was entered in it.
helper renewal<T: Copy + Owned + Equal>(shown: T) {
  var entered = shown
  pub var key = 0

  task follow {
    restart on shown, @entered

    if shown == @entered { return }
    @entered = shown
    @key += 1
  }

  // Call this along with whatever saves the entry.
  pub fn note(entry: T) { @entered = entry }
}

// Hands on its text as it stands, at each key.
pub view NameInput(text: Text, on.input: Text, ...input) {
  live field = renewal(text)

  <input
    ...
    key={@field.key}
    value={text}
    on.input={
      @field.note(value)
      on.input(value)
    }
  />
}

// Hands on its text trimmed, at Enter or when the focus leaves. The handler may refuse or tidy it.
pub view TextInput(text: Text, on.change: Text, ...input) {
  live field = renewal(text)

  // The new input gets the focus only if the old one still had it.
  var is_at_enter = false

  <input
    ...
    key={@field.key}
    value={text}
    autofocus={@is_at_enter}
    on.keydown={@is_at_enter = event.key == "Enter"}
    on.blur={@is_at_enter = false}
    on.change={
      @field.note(value)
      on.change(value.trim())
    }
  />
}

pub type NumberSetting = slices | stuck_samples | stuck_minutes

// Stet reads this one itself, in the person's own digits, and refuses in its own words whatever
// isn't of the setting's type. That type can't be a parameter, so each setting has its own tag.
pub view NumberInput(setting: NumberSetting, label: Str? = none) {
  live field = renewal(number_in(project.settings, setting))

  fn save(entry: Int, make_change: pure fn(edit Settings)) {
    @field.note(entry)
    project.adjust(make_change)
  }

  match setting {
    :slices => <input
      key={@field.key}
      aria-label={label}
      inputmode="numeric"
      value={project.settings.slices}
      on.change={save(value, it => it.slices = value)}
    />
    :stuck_samples => <input
      key={@field.key}
      aria-label={label}
      inputmode="numeric"
      value={project.settings.stuck_samples}
      on.change={save(value, it => it.stuck_samples = value)}
    />
    :stuck_minutes => <input
      key={@field.key}
      aria-label={label}
      inputmode="numeric"
      value={project.settings.stuck_minutes}
      on.change={save(value, it => it.stuck_minutes = value)}
    />
  }
}

fn number_in(settings: Settings, setting: NumberSetting) -> Int {
  match setting {
    :slices => settings.slices
    :stuck_samples => settings.stuck_samples
    :stuck_minutes => settings.stuck_minutes
  }
}
