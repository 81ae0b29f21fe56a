// Warnings that a curve may be wrong, which are given in more than one place.
import ../formats/show
import ../project
import ../rules/analysis
import ../rules/modes
import ../rules/spacing

pub view OrbitWarnings() {
  <PassedOver/>
  <LeftOut/>
  <InNoMode/>
}

view PassedOver() {
  passed_over = project.shadow_times.passed_over.size

  if passed_over > 0 {
    <p class="warning caveat">
      "{passed_over.with_noun("shadow entry was", "shadow entries were")} passed over, for coming less than {spacing.least_minutes} minutes after one that was used. The lines are listed under Paste."
    </p>
  }
}

view LeftOut() {
  period = project.period else return
  left_out = analysis.left_out_unasked(project.plan, project.settings)
  orbits = project.plan.orbits.all.size.with_noun("orbit", "orbits")
  verb = if left_out == 1 { "was" } else { "were" }
  measure = if project.plan.given_period is none { "median length" } else { "given period" }

  if left_out > 0 {
    <p class="warning caveat">
      "{left_out.with_commas()} of {orbits} {verb} left out, for being more than a tenth off the {measure} of {show.minutes_in_full(period)}. "
      "You can tick orbits under Fold, or set the orbit period beside the shadow entries."
    </p>
  }
}

view InNoMode() {
  if project.mode_names.is_empty() { return }

  count = modes.count_folded(none, project.orbit_modes, project.plan.left_out)

  if count > 0 {
    <p class="warning caveat">
      "{count.with_noun("folded orbit is", "folded orbits are")} in no mode. "
      "An orbit that has a change in it, or begins before a mode has settled, counts only in the overall curves."
    </p>
  }
}

pub view MadeUpWarning() {
  if project.made_up.is_empty() { return }

  <p class="warning made-up">
    if project.made_up.size == project.pasted.count() {
      "This is a made-up example."
    } else {
      "Still made up: {show.list(made_up_names())}."
    }
  </p>
}

fn made_up_names() -> List<Text> {
  dumps = project.all_dumps.filter(dump => project.made_up.has(:dump(dump.id)))
  var names = dumps.map(dump => "the dump “{dump.title()}”")
  if dumps.size > 1 and dumps.size == project.all_dumps.size { names = ["the dumps"] }
  if project.made_up.has(:calibration) { names.push("the calibration tables") }
  if project.made_up.has(:shadows) { names.push("the shadow entries") }
  if project.made_up.has(:model) { names.push("the thermal model") }
  names
}
