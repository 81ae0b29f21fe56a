import icons { Icon }
import widgets/toasts
import ./project
import ./views/stages { StagePanel, StageTabs }
import ./views/warnings { MadeUpWarning }

view Page() {
  if project.is_loading { return }

  // Without this wrapper, the masthead's `dark` would apply to the whole page.
  <div>
    <Masthead/>
    <main>
      if project.is_unreadable {
        <p class="alert danger" role="alert">
          "What's saved in this browser couldn't be read. Try reloading, since a change here may replace it."
        </p>
      }
      if project.are_settings_unreadable {
        <p class="alert danger" role="alert">
          "Your settings couldn't be read, so the slices, the smoothing, the stuck rule, the orbit period, the settling time, the tolerance and the choice of orbits are back at their defaults."
        </p>
      }
      <StagePanel/>
    </main>
    <toasts.ToastList/>
  </div>
}

view Masthead() {
  <header class="masthead dark">
    <div class="title">
      <Icon name={icons.orbit}/>
      <hgroup>
        <h1>"Temperatures Folded by Orbit"</h1>
        <p>"From overlapping telemetry dumps to one typical orbit, lined up on entering shadow."</p>
      </hgroup>
      <StartOver/>
    </div>
    <StageTabs/>
  </header>
}

view StartOver() {
  fn start_empty() {
    project.start_empty()
    stages.go_to_paste()
  }

  <div class="row">
    <MadeUpWarning/>
    if project.is_untouched {
      <button class="primary" on.click={start_empty()}>"Use my own data"</button>
    } else {
      <button class="ghost" on.click={project.load_example()}>"Load the example"</button>
      <button on.click={start_empty()}>"Clear everything"</button>
    }
  </div>
}
