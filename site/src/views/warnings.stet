// Warnings that a curve may be wrong, which are given in more than one place.
import ../formats/show
import ../project
import ../rules/analysis
import ../rules/spacing

pub view OrbitWarnings() {
  <PassedOver/>
  <LeftOut/>
}

view PassedOver() {
  passed_over = project.shadow_times.passed_over.size

  if passed_over > 0 {
    <p class="warning caveat">
      "{passed_over.with_noun("shadow entry was", "shadow entries were")} passed over, for coming less than {spacing.least_minutes} minutes after one that was used. The lines are listed under Paste."
    </p>
  }
}

view LeftOut() {
  period = project.period else return
  left_out = analysis.left_out_unasked(project.plan, project.settings)
  orbits = project.plan.orbits.all.size.with_noun("orbit", "orbits")
  verb = if left_out == 1 { "was" } else { "were" }
  measure = if project.plan.given_period is none { "median length" } else { "given period" }

  if left_out > 0 {
    <p class="warning caveat">
      "{left_out.with_commas()} of {orbits} {verb} left out, for being more than a tenth off the {measure} of {show.minutes_in_full(period)}. "
      "You can tick orbits under Fold, or set the orbit period beside the shadow entries."
    </p>
  }
}
