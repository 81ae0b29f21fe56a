// The example mustn't get into someone's own data, or pass for it.
import random
import test_tabs { BrowserTab, becomes_true, css, open_tab, role }
import ../helpers { add_dump, go_to }

with test_tabs

const all_made_up = "This is a made-up example."
const tiles = ".sources .tile small"

fn open_example() -> BrowserTab {
  tab = open_tab("/")
  go_to(tab, "Paste")
  tab
}

// The top of the page and Export have to say the same.
fn label(tab: BrowserTab) -> Text {
  top = tab.texts(css(".masthead .made-up"))
  go_to(tab, "Export")
  expect tab.texts(css("main .made-up")) == top
  go_to(tab, "Paste")
  top.join("")
}

fn says_removed(tab: BrowserTab) -> Bool {
  tab.texts(css(".toast")).any(text => text.starts_with("The made-up example was removed."))
}

test "a dump that's added to the example replaces all of it, and the settings stay" {
  set_time_limit(120s)
  tab = open_example()
  tab.click(role(:button, "Shadow entries"))
  tab.type("Orbit period", "95")
  add_dump(tab, "2027-01-05T10:30:01Z,BATTERY,1620")
  expect tab.texts(css(tiles)) == ["1 sample", "0 tables", "0 orbits", "Optional", "Optional"]
  expect tab.value("Dump name") == "Dump 1"
  expect says_removed(tab) and label(tab) == ""
  tab.click(role(:button, "Shadow entries"))
  expect tab.value("Orbit period") == "95"
}

test "the example is still made up with a dump switched off, and that dump goes too" {
  set_time_limit(120s)
  tab = open_example()
  tab.click("Use this dump")
  expect tab.is_visible(all_made_up) and label(tab) == all_made_up
  add_dump(tab, "2027-01-05T10:30:01Z,BATTERY,1620")
  expect tab.texts(css(tiles)) == ["1 sample", "0 tables", "0 orbits", "Optional", "Optional"]
  expect says_removed(tab) and label(tab) == ""
}

test "the page names what's still made up beside my table, and dropped files remove just that" {
  set_time_limit(120s)
  tab = open_example()
  tab.click(role(:button, "Calibration tables"))
  tab.type("Calibration points", "BATTERY,0,0\nBATTERY,4000,100")
  rest = "Still made up: the dumps, the shadow entries and the thermal model."
  expect label(tab) == rest
  tab.reload()
  expect label(tab) == rest

  tab.add_file("one.csv", "text/csv", "0,BATTERY,1".bytes)
  tab.add_file("two.csv", "text/csv", "1,BATTERY,2\n2,BATTERY,3".bytes)
  tab.drop_files(css(".drop-zone"), ["one.csv", "two.csv"])
  expect becomes_true(5s, () => says_removed(tab))
  expect tab.texts(css(tiles))
    == ["1 sample", "2 samples", "1 table", "0 orbits", "Optional", "Optional"]
  expect label(tab) == ""
}

test "a log beside the example is mine, and stays when the example goes" {
  set_time_limit(120s)
  tab = open_example()
  tab.click("Mode log")
  expect tab.value("Mode changes") == "" and label(tab) == all_made_up
  tab.type("Mode changes", "0,COLD")
  expect label(tab)
    == "Still made up: the dumps, the calibration tables, the shadow entries and the thermal model."
  add_dump(tab, "0,A,1")
  expect tab.texts(css(tiles)) == ["1 sample", "0 tables", "0 orbits", "Optional", "1 mode"]
  expect label(tab) == ""
}

test "a file that can't be opened removes nothing" {
  tab = open_example()
  before = tab.texts(css(tiles))
  tab.add_file("pass.bin", "application/octet-stream", [0xff, 0xc0, 0x00])
  tab.drop_files(css(".drop-zone"), ["pass.bin"])
  expect becomes_true(5s, () => tab.count(css(".toast")) == 1)
  expect tab.texts(css(tiles)) == before and not says_removed(tab)
}

test "a made-up dump that Undo brings back beside my own is named, in every tab" {
  set_time_limit(120s)
  (tab, other) = (open_example(), open_example())
  tab.click("Remove")
  add_dump(other, "0,A,1")
  tab.click("Undo")
  for one in [tab, other] {
    expect label(one) == "Still made up: the dump “Troll 12:40”."
  }
}

test "nothing is said to be removed where nothing was made up" {
  tab = helpers.open_mission()
  expect not says_removed(tab) and label(tab) == ""
}

type Step = rename | switch | rewrite | remove | add | drop | drop_binary | replace(at: Int)

// Each has its button, its field, and its name in the label.
const others: [(Str, Str, Str); 3] = [
  ("Calibration tables", "Calibration points", "tables"),
  ("Shadow entries", "Shadow times", "entries"),
  ("Thermal model", "Predicted temperatures", "model"),
]

// Which sources are made up, going by what's been done to them and not by their text.
data Origins { dumps: List<Bool>, others: List<Bool> }

// A step that needs a dump takes the first.
fn take_step(tab: BrowserTab, step: Step, edit made_up: Origins) {
  tab.click(css(".sources > .tile:first-of-type"))
  match step {
    :rename => tab.type("Dump name", "Mine")
    :switch => tab.click("Use this dump")
    :rewrite => {
      tab.type("Telemetry", "0,A,1")
      made_up.dumps[0] = false
    }
    :remove => {
      tab.click("Remove")
      _ = made_up.dumps.remove(0)
    }
    :add => add_dump(tab, "0,A,1")
    :drop => tab.drop_files(css(".drop-zone"), ["pass.bin", "pass.csv"])
    :drop_binary => tab.drop_files(css(".drop-zone"), ["pass.bin"])
    :replace(at) => {
      tab.click(role(:button, others[at].0))
      tab.type(others[at].1, "# mine")
      made_up.others[at] = false
    }
  }

  if step is :add | :drop {
    made_up.dumps = made_up.dumps.filter(is_made_up => not is_made_up) + [false]
    made_up.others.fill(false)
  }
}

test "whatever is done to the example, what's left of it is named until a dump is added" {
  set_time_limit(5m)
  (seed, last) = each((1, Step.add), (2, Step.drop), (3, Step.add))
  var steps: List<Step> = [
    :rename, :switch, :rewrite, :remove, :drop_binary, :replace(0), :replace(1), :replace(2),
  ]
  var rng = random.new(seed)
  rng.shuffle(edit steps)

  tab = open_example()
  tab.add_file("pass.csv", "text/csv", "0,A,1".bytes)
  tab.add_file("pass.bin", "application/octet-stream", [0xff, 0xc0, 0x00])
  var made_up = Origins { dumps: List.filled(4, true), others: List.filled(3, true) }
  for step in steps[..6] + [last] {
    take_step(tab, step, edit made_up)
    expect becomes_true(5s, () => tab.count(css(tiles)) == made_up.dumps.size + 4)
    said = label(tab)
    expect (said == all_made_up) == not (made_up.dumps + made_up.others).has(false)
    if said == all_made_up { continue }
    expect said.contains("dump") == made_up.dumps.has(true)
    expect others.map(other => said.contains(other.2)) == made_up.others
  }
}
