// Warnings that a curve may be wrong, which are given in more than one place.
import ../project
import ../rules/spacing

pub view OrbitWarnings() {
  passed_over = project.shadow_times.passed_over.size

  if passed_over > 0 {
    <p class="warning caveat">
      "{passed_over.with_noun("shadow entry was", "shadow entries were")} passed over, for coming less than {spacing.least_minutes} minutes after one that was used. The lines are listed under Paste."
    </p>
  }
}
