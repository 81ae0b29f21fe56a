// The field in which one source is pasted, with its format and the lines that can't be read.
import extra/code_view
import ../formats/cells { Problem }
import ../project
import ../sources { Source }
import ./guides
import ./renewal { renewal }

const most_unread_shown = 8

// A browser takes seconds to lay out a field that holds more than this.
const most_bytes_to_edit = 1_000_000

pub view SourceEditor(source: Source) {
  live saved = cells.with_line_feeds(project.pasted.text_of(source) else "")
  live unread = project.unread_in(source)
  live problems = (
    project.passed_over_in(source) + @unread.first_items(most_unread_shown)
  ).sorted_by(problem => problem.line)
  var draft = @saved
  live field = renewal(@saved)
  var undone: List<Text> = []
  var needs_focus = false

  // The field can only edit a var, so these two keep that var and the saved text alike.
  task save {
    restart on @draft

    text = copy @draft
    if text == @saved { return }
    @field.note(text)
    project.change(it => it.set_text(source, text))
  }

  task follow {
    restart on @saved

    @draft = @saved
  }

  // Chromium loses some or all of the text when it redoes an edit that replaced a final line break.
  // So the page keeps what each undo took away, and checks that a redo gives it back.
  fn check_redo(input_type: Str) {
    match input_type {
      "historyUndo" => @undone.push(@saved)
      "historyRedo" if @undone.last() == @draft => { _ = @undone.pop() }
      "historyRedo" => redo_all()
      else => @undone.clear()
    }
  }

  // The field that replaces this one has no steps, so any that weren't redone now would be lost.
  fn redo_all() {
    latest = copy @undone.first() else return
    @field.note(@draft)
    @draft = latest
    @needs_focus = true
    project.change(it => it.set_text(source, latest))
  }

  guide = guides.for_source(source)

  <p class="muted">{guide.help}</p>
  if source is :dump(_) and @saved.size > most_bytes_to_edit {
    <p class="muted">"This is too long to edit here, but all of it is read."</p>
    <code_view.Code text={@saved}/>
  } else {
    <code_view.CodeField
      key={@field.key}
      aria-label={guide.label}
      placeholder={guide.sample}
      value={edit @draft}
      marks={marks_for(@problems, @saved)}
      autofocus={@needs_focus}
      on.input={check_redo(event.input_type)}
      on.blur={@needs_focus = false}
    />
  }
  if not @problems.is_empty() {
    <ul class="alert danger problems" aria-label="Problems">
      for problem in @problems key problem.line {
        <li>"Line {problem.line}: {problem.message}"</li>
      }
      if @unread.size > most_unread_shown {
        <li>"…and {(@unread.size - most_unread_shown).with_commas()} more."</li>
      }
    </ul>
  }
}

fn marks_for(problems: [Problem], text: Str) -> List<code_view.Mark> {
  if problems.is_empty() { return [] }
  lines = text.lines()
  problems.map(problem => code_view.Mark {
    line: problem.line,
    start: 0,
    end: lines[problem.line - 1].size,
  })
}
