// Follows README.md's "A first curve" step by step, with the texts that are printed there.
import test_tabs
import ../helpers { Field, download, go_to, open_empty, open_field }

with test_tabs

const readme: [u8] = embed "../../../README.md"

test "README.md's example gives the curve and the verdict that it shows" {
  set_time_limit(120s)
  [_, dump, _, tables, _, entries, _, model, _, curves, _, verdict, ..] = readme.utf8_lossy()
      .split_text("```\n")
      .list()
    else panic("README.md lacks a block of its example")

  tab = open_empty()
  tab.click("Paste the first dump")
  tab.paste(Field.dump.label, dump)
  for (field, text) in [
    (Field.calibration, tables),
    (Field.entries, entries),
    (Field.model, model),
  ] {
    open_field(tab, field)
    tab.paste(field.label, text)
  }

  go_to(tab, "Fold")
  tab.type("Slices", "4")
  tab.press("enter")
  expect download(tab, :curves).lines() == curves.lines()
  expect download(tab, :correlation).lines() == verdict.lines()
  expect helpers.warnings(tab) == []
}
