// Pastes drawn missions into the page, which covers how it joins the stages up.
import random { Rng }
import test_tabs { BrowserTab, css, role }
import ../helpers { add_dump, correlation, download, downloaded_rows, go_to, open_empty }
import ./drawn { Mission }
import ./exported
import ./model
import ./written { Pasted }

with test_tabs

fn paste_all(tab: BrowserTab, pasted: Pasted) {
  for dump in pasted.dumps.filter(text => not text.is_empty()) { add_dump(tab, dump) }
  tab.click(role(:button, "Calibration tables"))
  tab.type("Calibration points", pasted.calibration)
  tab.click("Shadow entries")
  tab.type("Shadow times", pasted.shadows)
}

fn set_up(tab: BrowserTab, mission: Mission) {
  tab.type("Orbit period", mission.settings.period_minutes?.text() else "")
  go_to(tab, "Mask stuck")
  tab.type("Least samples", "{mission.settings.stuck_samples}")
  tab.type("Least minutes", "{mission.settings.stuck_minutes}")
  tab.press("enter")
  for name in mission.settings.trusted {
    if mission.sent.all(one => one.sensor != name) { continue }
    tab.click(css(".sensors [aria-label='{name}']"))
    tab.click("Never mask this sensor")
  }

  go_to(tab, "Fold")
  tab.type("Slices", "{mission.settings.slices}")
  tab.press("enter")
  for choice in mission.settings.choices {
    box = "Fold orbit {mission.entries.count(entry => entry <= choice.start)}"
    tab.click(box)
    if tab.is_checked(box) != choice.is_folded { tab.click(box) }
  }
}

fn paste_modes(tab: BrowserTab, edit rng: Rng, mission: Mission) {
  go_to(tab, "Paste")
  tab.click("Thermal model")
  tab.paste("Predicted temperatures", written.predictions(edit rng, mission))
  tab.click("Mode log")
  tab.paste("Mode changes", written.mode_log(edit rng, mission))
  tab.type("Settling time", "{mission.settings.settling_minutes}")
  go_to(tab, "Export")
  tab.type("Tolerance", "{mission.settings.tolerance}")
  tab.press("enter")
}

// Between them, these seeds have every fate, a trusted sensor, a chosen orbit, false entries, a
// period, and nothing kept.
test "the page's conflicts, warnings and downloads agree with the slow model" {
  set_time_limit(5m)
  var rng = random.new(each(1, 2, 3, 21))
  var mission = drawn.draw(edit rng)
  tab = open_empty()
  paste_all(tab, written.untidily(edit rng, mission).0)
  set_up(tab, mission)
  drawn.add_modes(edit rng, edit mission)
  paste_modes(tab, edit rng, mission)

  fates = model.fates(mission)
  go_to(tab, "Remove repeats")
  expect tab.texts(css("tbody tr > :nth-child(2)")).sorted()
    == fates.filter(row => row.contains("conflicting")).map(row => Text(row.cut(',').0))

  go_to(tab, "Export")
  unasked = model.left_out_unasked(mission)
  said = tab.texts(css("p.warning")).first_where(text => text.contains("left out"))
  expect said.map(text => Text(text.cut_text(" orbit").0))
    == if unasked == 0 { none } else { some("{unasked} of {mission.entries.size - 1}") }

  expect downloaded_rows(tab, :curves) == model.curves(mission)
  expect exported.fates_in(download(tab, :fates)) == fates

  in_none = tab.texts(css("p.warning")).first_where(text => text.contains("in no mode"))
  expect (in_none?.cut(' ').0.to_int() else 0) == model.folded_in_no_mode(mission)
  expect downloaded_rows(tab, :mode_curves) == model.mode_curves(mission)
  expect correlation(tab) == model.correlation(mission)
}
