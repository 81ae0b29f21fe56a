// Warnings that a curve may be wrong, which are given in more than one place.
import ../formats/show
import ../project
import ../rules/modes
import ../rules/planning
import ../rules/spacing
import ../rules/unmatched

const most_names_shown = 20

pub view CurveWarnings() {
  <PassedOver/>
  <LeftOut/>
  <InNoMode/>
  <Unmatched/>
}

view PassedOver() {
  passed_over = project.shadow_times.passed_over.size

  if passed_over > 0 {
    <p class="warning caveat">
      "{passed_over.with_noun("shadow entry was", "shadow entries were")} passed over, for coming less than {spacing.least_minutes} minutes after one that was used. The lines are listed under Paste."
    </p>
  }
}

view LeftOut() {
  period = project.period else return
  left_out = planning.left_out_unasked(project.plan, project.settings)
  orbits = project.plan.orbits.all.size.with_noun("orbit", "orbits")
  verb = if left_out == 1 { "was" } else { "were" }
  measure = if project.plan.given_period is none { "median length" } else { "given period" }

  if left_out > 0 {
    <p class="warning caveat">
      "{left_out.with_commas()} of {orbits} {verb} left out, for being more than a tenth off the {measure} of {show.minutes_in_full(period)}. "
      "You can tick orbits under Fold, or set the orbit period beside the shadow entries."
    </p>
  }
}

view InNoMode() {
  if project.mode_names.is_empty() { return }

  count = modes.count_folded(none, project.orbit_modes, project.plan.left_out)

  if count > 0 {
    <p class="warning caveat">
      "{count.with_noun("folded orbit is", "folded orbits are")} in no mode. "
      "An orbit that has a change in it, or begins before a mode has settled, counts only in the overall curves."
    </p>
  }
}

view Unmatched() {
  live sensors =
    unmatched.sensors(project.calibration.by_sensor, project.model.by_sensor, project.sensors)
  live unlogged = unmatched.modes(project.model.by_sensor, project.mode_names)

  if not @sensors.is_empty() {
    <p class="warning caveat">
      "There's a table or a model, but no samples in the dumps in use, for {named(@sensors, "sensor", "sensors")}. "
      "A slip in a name can leave a hole in another table or model."
    </p>
  }
  if not @unlogged.is_empty() {
    <p class="warning caveat">
      "There's a model for {named(@unlogged, "mode", "modes")}, which no log in use has. "
      "A slip in a mode, or a decimal comma, can leave a hole in another model."
    </p>
  }
}

fn named(names: [Text], singular: Str, plural: Str) -> Text {
  var shown = names.first_items(most_names_shown).map(name => "“{name}”")
  if names.size > shown.size { shown.push("{(names.size - shown.size).with_commas()} more") }
  "the {if names.size == 1 { singular } else { plural }} {show.list(shown)}"
}

pub view MadeUpWarning() {
  if project.made_up.is_empty() { return }

  <p class="warning made-up">
    if project.is_all_made_up {
      "This is a made-up example."
    } else {
      "Still made up: {show.list(made_up_names())}."
    }
  </p>
}

fn made_up_names() -> List<Text> {
  dumps = project.all_dumps.filter(dump => project.made_up.has(:dump(dump.id)))
  var names = dumps.map(dump => "the dump “{dump.title()}”")
  if dumps.size > 1 and dumps.size == project.all_dumps.size { names = ["the dumps"] }
  if project.made_up.has(:calibration) { names.push("the calibration tables") }
  if project.made_up.has(:shadows) { names.push("the shadow entries") }
  if project.made_up.has(:model) { names.push("the thermal model") }
  names
}
