// The field in which one source is pasted, with its format and the lines that can't be read.
import extra/code_view
import ../formats/cells { Problem }
import ../project
import ../sources { Source }

const most_problems_shown = 8

// A browser takes seconds to lay out a field that holds more than this.
const most_bytes_to_edit = 1_000_000

table Format  | label: Str           | help: Str | sample: Str {
  dump        | "Telemetry"          | "Give a time, a sensor and its counts on each line. Or begin with a heading such as “time,BATTERY,RADIO”, and give each sensor a column. Times are ISO 8601, in UTC unless they say otherwise, or else seconds." | "2027-01-05T10:30:00Z, BATTERY, 1620\n2027-01-05T10:31:00Z, BATTERY, 1634"
  calibration | "Calibration points" | "Give a sensor, its counts and the temperature in °C on each line, with at least two lines for each sensor." | "BATTERY, 2048, 0\nBATTERY, 1314, 20"
  shadows     | "Shadow times"       | "Give the time of each entry into shadow on a line of its own. Add the exit after it if you'd like the charts shaded." | "2027-01-05T09:38:36Z\n2027-01-05T11:13:12Z, 2027-01-05T11:48:36Z"
}

table format_of(source: Source) -> Format {
  :dump(_)     => :dump
  :calibration => :calibration
  :shadows     => :shadows
}

pub view SourceEditor(source: Source) {
  live saved = Text(project.pasted.text_of(source) else "")
  live problems = project.problems_in(source)
  var draft = @saved

  // The field can only edit a var, so these two keep that var and the saved text alike.
  task save {
    restart on @draft

    text = copy @draft
    if text != @saved { project.change(it => it.set_text(source, text)) }
  }

  task follow {
    restart on @saved

    @draft = @saved
  }

  format = format_of(source)

  <p class="muted">{format.help}</p>
  if source is :dump(_) and @saved.size > most_bytes_to_edit {
    <p class="muted">"This is too long to edit here, but all of it is read."</p>
    <code_view.Code text={@saved}/>
  } else {
    <code_view.CodeField
      aria-label={format.label}
      placeholder={format.sample}
      value={edit @draft}
      marks={marks_for(@problems, @saved)}
    />
  }
  if not @problems.is_empty() {
    <ul class="alert danger problems" aria-label="Problems">
      for problem in @problems.first_items(most_problems_shown) key problem.line {
        <li>"Line {problem.line}: {problem.message}"</li>
      }
      if @problems.size > most_problems_shown {
        <li>"…and {(@problems.size - most_problems_shown).with_commas()} more."</li>
      }
    </ul>
  }
}

fn marks_for(problems: [Problem], text: Str) -> List<code_view.Mark> {
  if problems.is_empty() { return [] }
  lines = text.lines()
  problems.first_items(most_problems_shown).map(problem => code_view.Mark {
    line: problem.line,
    start: 0,
    end: lines[problem.line - 1].size,
  })
}
