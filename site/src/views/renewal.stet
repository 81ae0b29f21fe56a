// A browser keeps a field's undo steps when the page replaces its text, and then applies them to
// the new text, which joins the two. Only a new field has no steps.

// Gives a field a new `key` whenever it's to show something other than what was entered in it.
pub helper renewal<T: Copy + Owned + Equal>(shown: T) {
  var entered = shown
  pub var key = 0

  task follow {
    restart on shown, @entered

    if shown == @entered { return }
    @entered = shown
    @key += 1
  }

  // Call this along with whatever saves the entry.
  pub fn note(entry: T) { @entered = entry }
}

// A field for a setting, whose handler may refuse what's entered, or tidy it.
pub view SettingField(text: Text, on.change: Text, ...input) {
  live field = renewal(text)

  // The new field gets the focus only if the old one still had it.
  var is_at_enter = false

  <input
    ...
    key={@field.key}
    value={text}
    autofocus={@is_at_enter}
    on.keydown={@is_at_enter = event.key == "Enter"}
    on.blur={@is_at_enter = false}
    on.change={
      @field.note(value)
      on.change(value.trim())
    }
  />
}
