// The pipeline's stages as a row of tabs, each of which says what it did to the samples.
import widgets/tabs
import ../project
import ../rules/pipeline { Reason }
import ./convert_stage { ConvertStage }
import ./export_stage { ExportStage }
import ./fold_stage { FoldStage }
import ./mask_stage { MaskStage }
import ./paste_stage { PasteStage }
import ./repeats_stage { RepeatsStage }
import ./warnings { MadeUpWarning, CurveWarnings }

table Stage | title: Str {
  paste     | "Paste"
  repeats   | "Remove repeats"
  convert   | "Convert"
  mask      | "Mask stuck"
  fold      | "Fold"
  export    | "Export"
}

table stage_that_drops(reason: Reason) -> Stage {
  :conflicting                 => :repeats
  :no_table or :off_table      => :convert
  :stuck                       => :mask
  :no_orbit or :orbit_left_out => :fold
}

table short_label(reason: Reason) -> Str {
  :conflicting    => "in conflict"
  :no_table       => "with no table"
  :off_table      => "off the table"
  :stuck          => "stuck"
  :no_orbit       => "in no orbit"
  :orbit_left_out => "in orbits left out"
}

var stage = Stage.fold

pub fn go_to_paste() { @stage = :paste }

pub view StageTabs() {
  <tabs.Tabs
    id="stages"
    aria-label="Stages"
    items={Stage.all}
    selected={@stage}
    on.select={@stage = value}
  >
    view label(one) { <StageLabel of={one}/> }
  </tabs.Tabs>
}

fn samples_after(last: Stage) -> Int {
  if last is :paste { return project.tally.received }
  later = Reason.all.filter(reason => Int(stage_that_drops(reason)) > Int(last))
  project.tally.kept + later.sum(reason => project.tally.dropped_as(reason))
}

fn notes_on(step: Stage) -> List<Text> {
  var notes = List<Text>()
  match step {
    :paste =>
      notes.push("from {project.all_dumps.count(dump => dump.is_used).with_noun("dump", "dumps")}")
    :repeats if project.tally.repeats > 0 =>
      notes.push("−{project.tally.repeats.with_noun("repeat", "repeats")}")
    :export => {
      curves = project.sensors.count(sensor => sensor.curve.any(summary => summary is not none))
      notes.push("in {curves.with_noun("curve", "curves")}")
    }
    else => {}
  }

  for reason in Reason.all {
    count = project.tally.dropped_as(reason)
    if count > 0 and stage_that_drops(reason) == step {
      notes.push("−{count.with_commas()} {short_label(reason)}")
    }
  }

  notes
}

view StageLabel(of: Stage) {
  left = samples_after(of)

  <strong>{of.title}</strong>
  <span class="left">
    <b>{left.with_commas()}</b> if left == 1 { " sample" } else { " samples" }
  </span>
  <span class="gauge">
    <span style.width="{100.0 * F64(left) / F64(max(project.tally.received, 1))}%"></span>
  </span>
  for note in notes_on(of) { <small>{note}</small> }
  if of is :paste and project.problem_count > 0 {
    <small class="danger">{project.problem_count.with_noun("problem", "problems")}</small>
  }
}

pub view StagePanel() {
  <tabs.Panel id="stages">
    match (@stage, project.period) {
      (:paste, _) => <PasteStage/>
      _ if project.sensors.is_empty() => <Missing>"There are no samples yet."</Missing>
      (:repeats, _) => <RepeatsStage/>
      (:convert, _) => <ConvertStage/>
      (:mask, _) => <MaskStage/>
      (_, none) => <Missing>"It takes two shadow entries to make an orbit."</Missing>
      (:fold, some(period)) => <FoldStage period={period}/>
      (:export, some(period)) => <ExportStage period={period}/>
    }
  </tabs.Panel>
}

view Missing(children: view()) {
  <div class="empty">
    <p>children()</p>
    if @stage is :export { <MadeUpWarning/> }
    if @stage is :fold | :export { <CurveWarnings/> }
    <button class="primary" on.click={go_to_paste()}>"Paste your data"</button>
  </div>
}
