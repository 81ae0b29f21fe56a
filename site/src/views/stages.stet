// The pipeline's stages as a row of tabs, each of which says what it did to the samples.
import widgets/tabs
import ../project
import ./convert_stage { ConvertStage }
import ./export_stage { ExportStage }
import ./fold_stage { FoldStage }
import ./mask_stage { MaskStage }
import ./paste_stage { PasteStage }
import ./repeats_stage { RepeatsStage }

table Stage | title: Str {
  paste     | "Paste"
  repeats   | "Remove repeats"
  convert   | "Convert"
  mask      | "Mask stuck"
  fold      | "Fold"
  export    | "Export"
}

var stage = Stage.fold

pub fn go_to_paste() { @stage = :paste }

pub view StageTabs() {
  <tabs.Tabs
    id="stages"
    aria-label="Stages"
    items={Stage.all}
    selected={@stage}
    on.select={@stage = value}
  >
    view label(one) { <strong>{one.title}</strong> }
  </tabs.Tabs>
}

pub view StagePanel() {
  <tabs.Panel id="stages">
    match (@stage, project.period) {
      (:paste, _) => <PasteStage/>
      _ if project.sensors.is_empty() => <Missing>"There are no samples yet."</Missing>
      (:repeats, _) => <RepeatsStage/>
      (:convert, _) => <ConvertStage/>
      (:mask, _) => <MaskStage/>
      (_, none) => <Missing>"It takes two shadow entries to make an orbit."</Missing>
      (:fold, some(period)) => <FoldStage period={period}/>
      (:export, _) => <ExportStage/>
    }
  </tabs.Panel>
}

view Missing(children: view()) {
  <div class="empty">
    <p>children()</p>
    <button class="primary" on.click={go_to_paste()}>"Paste your data"</button>
  </div>
}
