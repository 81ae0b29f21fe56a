// The undo steps of a source's field, as whole texts. The browser's own can't be relied on: it
// applies them to a text that the page has since replaced, and Chromium garbles those that replaced
// a final line break.
import extra/undo

const kinds_of_typing: List<Text> = [
  "insertText", "insertLineBreak", "insertCompositionText", "deleteContentBackward",
]

// `caret` is where the latest step's typing stopped, while more typing may still join that step.
pub type Edits { pub readonly text: Text, history: undo.History<Text>, caret: Int? = none }

pub fn Edits.new(text: Str) -> Edits { Edits { text, history: undo.History<Text>.new() } }

// `kind` is the input event's type, and `caret` is its offset in the new text.
pub fn Edits.add(edit self, text: Str, kind: Str, caret: Int?) {
  if text == @text { return }
  typed_to = if kinds_of_typing.has(kind) { caret } else { none }
  goes_on = @caret is some(from) and typed_to is some(to) and is_typed_on(@text, from, text, to)
  before = replace(edit @text, text)
  if not goes_on { @history.record(before) }
  @caret = typed_to
}

// Text was only added or taken away just before the caret.
fn is_typed_on(before: Str, from: Int, after: Str, to: Int) -> Bool {
  kept = min(from, to)
  before.bytes[..kept] == after.bytes[..kept] and before.bytes[from..] == after.bytes[to..]
}

pub type Direction = undo | redo

// Returns the text up to the end of what changed, which is where the caret belongs.
pub fn Edits.step(edit self, direction: Direction) -> Text? {
  before = copy @text
  @caret = none
  has_moved = match direction {
    :undo => @history.undo(edit @text)
    :redo => @history.redo(edit @text)
  }

  if not has_moved { return none }
  through_change(before, @text)
}

fn through_change(before: Str, after: Str) -> Text {
  start = before.common_prefix(after).size
  after[..after.size - before[start..].common_suffix(after[start..]).size]
}
