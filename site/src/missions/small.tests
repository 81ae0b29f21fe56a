// A mission of two orbits in five slices, which page tests start from and change one source of.
import json
import test_tabs { BrowserTab, open_tab }
import ../helpers { lines }
import ../rules/settings { Settings }
import ../sources { Dump, Sources }

pub const counts = [100, 300, 200, 500, 400, 120, 340, 220, 560, 420]

// A count of A is a tenth of a degree. The slices' middles are at 10, 30, 50, 70 and 90 minutes.
pub const calibration = "A,0,0 A,1000,100"
pub const flat_model = "A,0,32 A,100,32"
pub const passing = ",A,2,0,5,-0.400,14.724,-21.000,10.00,21.000,pass"

// The counts are at 600 seconds, and every 1200 after it.
pub fn dump_of(all: [Int]) -> Text {
  List.filled_by(all.size, at => "{600 + 1200 * at},A,{all[at]}").join(" ")
}

// The sources are given as for `lines`. They're saved and then loaded, which is far quicker than
// pasting them.
pub fn open(
  dump: Str = dump_of(counts),
  tables: Str = calibration,
  entries: Str = "0 6000 12000",
  model: Str = flat_model,
  settings: Settings = Settings { slices: 5, tolerance: 21 },
) -> BrowserTab {
  sources = Sources {
    dumps: [Dump { id: "1", name: "Dump 1", text: lines(dump) }],
    calibration: lines(tables),
    shadows: lines(entries),
    model: lines(model),
  }

  tab = open_tab("/")
  tab.store_file("sources/current", json.encode(sources).bytes)
  tab.store(:local, "settings", json.encode(settings))
  tab.reload()
  tab
}
