// The field in which one source is pasted, with its format and the lines that can't be read.
import page { Window }
import extra/code_view
import widgets/shortcuts
import ../formats/cells { Problem }
import ../project
import ../sources { Source }
import ./edits { Direction, Edits }
import ./guides

const most_unread_shown = 8
const field_id = "source-text"

// A browser takes seconds to lay out a field that holds more than this.
const most_bytes_to_edit = 1_000_000

pub view SourceEditor(source: Source) {
  live saved = cells.with_line_feeds(project.pasted.text_of(source) else "")
  live unread = project.unread_in(source)
  live problems = (
    project.passed_over_in(source) + @unread.first_items(most_unread_shown)
  ).sorted_by(problem => problem.line)
  var draft = @saved
  var steps = Edits(@saved)

  // The field can only edit a var, so these two keep that var and the saved text alike.
  task save {
    restart on @draft

    text = copy @draft
    if text != @saved { project.change(it => it.set_text(source, text)) }
  }

  task follow {
    restart on @saved

    @draft = @saved
    if @steps.text != @saved { @steps = Edits(@saved) }
  }

  fn step(direction: Direction) {
    before_caret = @steps.step(direction)
    @draft = @steps.text
    if before_caret is some(text) { Window.place_caret(field_id, text) }
  }

  fn hear_key(key: KeyEvent) {
    match shortcuts.keys_of(key) else "" {
      "mod+z" => step(:undo)
      "mod+shift+z" | "mod+y" => step(:redo)
      else => return
    }

    key.prevent_default()
  }

  // The browser still runs its own steps from a menu, or for keys that are pressed elsewhere.
  fn hear_input(input: TextEvent) {
    match input.input_type {
      "historyUndo" => step(:undo)
      "historyRedo" => step(:redo)
      else => @steps.add(@draft, input.input_type, input.selection.map(range => range.1))
    }
  }

  guide = guides.for_source(source)

  <p class="muted">{guide.help}</p>
  if source is :dump(_) and @saved.size > most_bytes_to_edit {
    <p class="muted">"This is too long to edit here, but all of it is read."</p>
    <code_view.Code text={@saved}/>
  } else {
    <code_view.CodeField
      id={field_id}
      aria-label={guide.label}
      placeholder={guide.sample}
      value={edit @draft}
      marks={marks_for(@problems, @saved)}
      on.keydown={hear_key(event)}
      on.input={hear_input(event)}
    />
  }
  if not @problems.is_empty() {
    <ul class="alert danger problems" aria-label="Problems">
      for problem in @problems key problem.line {
        <li>"Line {problem.line}: {problem.message}"</li>
      }
      if @unread.size > most_unread_shown {
        <li>"…and {(@unread.size - most_unread_shown).with_commas()} more."</li>
      }
    </ul>
  }
}

fn marks_for(problems: [Problem], text: Str) -> List<code_view.Mark> {
  if problems.is_empty() { return [] }
  lines = text.lines()
  problems.map(problem => code_view.Mark {
    line: problem.line,
    start: 0,
    end: lines[problem.line - 1].size,
  })
}
