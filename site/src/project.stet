// The page's state: what was pasted, how it's to be processed, and all that follows from those.
import storage
import widgets/toasts
import ./example/example
import ./formats/cells
import ./formats/dumps
import ./formats/mode_log
import ./formats/shadows
import ./formats/tables
import ./rules/analysis
import ./rules/planning
import ./rules/settings { Settings }
import ./rules/tally { Tally }
import ./sources { Dump, Source, Sources }

const current = "current"

// Dumps can outgrow a slot's 5 MB, so the sources are kept as a record. Until something has been
// saved there, the page shows the example.
live saved_sources = storage.records<Sources>("sources")
live saved_settings = storage.slot("settings", Settings {})
live example_sources = example.sources()

pub live is_loading = @saved_sources.is_loading
pub live is_unreadable = @saved_sources.is_unavailable or @saved_sources.unreadable.has(current)
pub live is_untouched = not @saved_sources.all.has(current)
pub live pasted = @saved_sources.all.get(current) else @example_sources
pub live made_up = @pasted.made_up(@example_sources)
pub live is_all_made_up = @pasted.is_all_made_up(@example_sources)
pub live are_settings_unreadable = @saved_settings.is_unreadable
pub live settings = @saved_settings.value

// Each source has a live value of its own, so that editing one doesn't read the others again.
pub live all_dumps = @pasted.dumps
live calibration_text = @pasted.calibration
live shadows_text = @pasted.shadows
live model_text = @pasted.model
live mode_log_text = @pasted.mode_log

pub live dump_names = @all_dumps.map(dump => dump.title())
pub live contents = List.filled_by(@all_dumps.size, at => dumps.read(@all_dumps[at].text, at))
pub live calibration = tables.read_calibration(@calibration_text)
pub live shadow_times = shadows.read(@shadows_text)
pub live model = tables.read_model(@model_text)
pub live logged = mode_log.read(@mode_log_text)

pub live plan = planning.plan_for(@shadow_times.entries, @settings)
pub live period = @plan.period()

// There are no names unless a log is in use.
pub live mode_names = @logged.log.names()
pub live orbit_modes = @logged.log.assign(@plan.orbits.all, @settings.settling_minutes)

// A dump that's switched off keeps its position, and has nothing in it.
pub live used_contents = List.filled_by(@contents.size, at => {
  if @all_dumps[at].is_used { @contents[at] } else { dumps.Contents {} }
})

pub live sensors = analysis.process_all(
  @used_contents.map(dump => dump.by_sensor),
  @calibration.by_sensor,
  @plan,
  @settings,
)

pub live tally = Tally.of(@sensors)

pub fn unread_in(source: Source) -> List<cells.Problem> {
  match source {
    :dump(id) =>
      @all_dumps.find_where(dump => dump.id == id).map(at => @contents[at].problems) else []
    :calibration => @calibration.problems
    :shadows => @shadow_times.problems
    :model => @model.problems
    :mode_log => @logged.problems
  }
}

pub fn passed_over_in(source: Source) -> List<cells.Problem> {
  if source is :shadows { @shadow_times.passed_over } else { [] }
}

pub live unread_count = @pasted.in_use().sum(source => unread_in(source).size)
pub live problem_count = @unread_count + @shadow_times.passed_over.size

pub fn change(make_change: fn(edit Sources)) {
  var changed = @pasted
  make_change(edit changed)
  @saved_sources.set(current, changed)
}

pub fn adjust(make_change: pure fn(edit Settings)) { @saved_settings.change(make_change) }

fn own_sources() -> Sources { @pasted.without_made_up(@example_sources) }

pub fn next_dump_name() -> Text { own_sources().unused_name() }

// The example goes, or real counts would be converted by its tables and folded with its samples.
pub fn add_dumps(added: [Dump]) {
  if not @made_up.is_empty() {
    toasts.show(
      "The made-up example was removed. Your own sources and settings stay.",
      duration: 15s,
    )
  }

  var own = own_sources()
  own.dumps.extend(added)
  @saved_sources.set(current, own)
}

pub action remove_dump(id: Text) {
  overlap if running

  at = @all_dumps.find_where(dump => dump.id == id) else return
  removed = copy @all_dumps[at]
  change(it => { _ = it.dumps.remove(at) })
  if await toasts.show_with_button("Removed {removed.title()}.", "Undo") {
    change(it => it.put_back(removed, at))
  }
}

pub fn start_empty() {
  start_over(Sources {}, Settings {}, "Everything was cleared.")
}

pub fn load_example() {
  start_over(none, Settings {}, "The example replaced your data.")
}

action start_over(new_sources: Sources?, new_settings: Settings, notice: Text) {
  overlap if running

  (old_sources, old_settings) = (copy @saved_sources.all.get(current), copy @settings)
  replace_all(new_sources, new_settings)
  if old_sources is none or old_sources == Sources {} { return }
  if not await toasts.show_with_button(notice, "Undo", duration: 30s) { return }

  // If something has been pasted meanwhile, Undo would lose it, so that can be undone in turn.
  if @saved_sources.all.get(current) == new_sources {
    replace_all(old_sources, old_settings)
  } else {
    start_over(old_sources, old_settings, "Your earlier data replaced your latest changes.")
  }
}

fn replace_all(new_sources: Sources?, new_settings: Settings) {
  if new_sources is some(own) {
    @saved_sources.set(current, own)
  } else {
    @saved_sources.remove(current)
  }

  @saved_settings.set(new_settings)
}
