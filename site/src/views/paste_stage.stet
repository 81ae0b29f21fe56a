// Where the dumps, calibration tables, shadow entries, thermal model and mode log come in.
import icons { Icon }
import page
import uploads
import widgets/toasts
import ../project
import ../sources { Dump, Source }
import ./inputs { NameInput }
import ./setting_fields { PeriodField, SettlingField }
import ./source_editor { SourceEditor }

var chosen: Source? = none

live open: Source? = match @chosen {
  some(source) if project.pasted.text_of(source) is not none => source
  else => project.all_dumps.first().map(dump => Source.dump(dump.id))
}

fn add_dumps(added: [Dump]) {
  last = added.last() else return
  project.add_dumps(added)
  @chosen = :dump(last.id)
}

// Each change runs the whole pipeline again, so the files are added together.
action open_files(files: List<File>) {
  queue if running

  var opened = List<Dump>()
  for file in files {
    name = Files.name(file)
    if await Files.read_text(file) is some(text) {
      opened.push(Dump { id: page.uuid(), name, text })
    } else {
      toasts.show("{name} couldn't be read as UTF-8 text.", kind: :error)
    }
  }

  add_dumps(opened)
}

fn add_blank_dump() {
  add_dumps([Dump { id: page.uuid(), name: project.next_dump_name(), text: "" }])
}

pub view PasteStage() {
  <div class="paste">
    <SourceList/>
    if @open is some(source) {
      <section class="panel">
        <SourceHeader source={source}/>
        <SourceEditor key={source} source={source}/>
      </section>
    } else {
      <div class="empty">
        <h2>"Begin with a telemetry dump"</h2>
        <p>"Then add calibration tables and shadow entries. It all stays in this browser."</p>
        <button class="primary" on.click={add_blank_dump()}>"Paste the first dump"</button>
      </div>
    }
  </div>
}

view SourceHeader(source: Source) {
  match source {
    :dump(id) => if project.all_dumps.first_where(one => one.id == id) is some(dump) {
      <DumpHeader key={id} dump={dump}/>
    }
    :calibration => <h2>"Calibration tables"</h2>
    :shadows => <header><h2>"Shadow entries"</h2><PeriodField/></header>
    :model => <h2>"Thermal model"</h2>
    :mode_log => <header><h2>"Mode log"</h2><SettlingField/></header>
  }
}

fn mode_log_summary() -> Text {
  if not project.logged.problems.is_empty() { return "Not used" }
  if project.mode_names.is_empty() { return "Optional" }
  project.mode_names.size.with_noun("mode", "modes")
}

view SourceList() {
  <div class="sources">
    <h2>"Telemetry dumps"</h2>
    for at, dump in project.all_dumps {
      samples = project.contents[at].sample_count().with_noun("sample", "samples")
      <SourceButton
        source={:dump(dump.id)}
        title={dump.title()}
        summary={if dump.is_used { samples } else { "Not used" }}
      />
    }
    <uploads.DropZone on.files={open_files(value)}>
      <button on.click={add_blank_dump()}>
        <Icon name={icons.plus}/>"Add a dump"
      </button>
      <uploads.FileButton on.files={open_files(value)}>
        <Icon name={icons.folder_open}/>"Open files"
      </uploads.FileButton>
      <small class="muted">"Or drop dump files here, in any order."</small>
    </uploads.DropZone>
    <h2>"About the satellite"</h2>
    <SourceButton
      source={:calibration}
      title="Calibration tables"
      summary={project.calibration.by_sensor.size.with_noun("table", "tables")}
    />
    <SourceButton
      source={:shadows}
      title="Shadow entries"
      summary={project.plan.orbits.all.size.with_noun("orbit", "orbits")}
    />
    modeled = project.model.by_sensor.size
    <SourceButton
      source={:model}
      title="Thermal model"
      summary={if modeled == 0 { "Optional" } else { modeled.with_noun("sensor", "sensors") }}
    />
    <SourceButton source={:mode_log} title="Mode log" summary={mode_log_summary()}/>
  </div>
}

view SourceButton(source: Source, title: Str, summary: Str) {
  problems = project.unread_in(source).size + project.passed_over_in(source).size

  <button
    class="plain tile"
    aria-label={title}
    aria-pressed={source == @open}
    on.click={@chosen = source}
  >
    <strong>{title}</strong>
    <small>
      {summary}
      if problems > 0 {
        ", " <span class="danger">{problems.with_noun("problem", "problems")}</span>
      }
    </small>
  </button>
}

view DumpHeader(dump: Dump) {
  fn change(make_change: fn(edit Dump)) {
    project.change(it => it.change_dump(dump.id, make_change))
  }

  <header>
    <NameInput
      class="dump-name"
      aria-label="Dump name"
      text={dump.name}
      on.input={change(it => it.name = copy value)}
    />
    <label>
      <input
        type="checkbox"
        role="switch"
        checked={dump.is_used}
        on.change={change(it => it.is_used = checked)}
      />
      "Use this dump"
    </label>
    <button class="ghost" on.click={project.remove_dump(dump.id)}>
      <Icon name={icons.trash_2}/>"Remove"
    </button>
  </header>
}
