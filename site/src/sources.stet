// What the engineer has pasted, just as it was pasted. Everything else is worked out from it.
import json { Json }

pub data Dump { key id: Text, name: Text, text: Text, is_used: Bool = true }
pub Dump is Json

pub data Sources { dumps: List<Dump> = [], calibration: Text = "", shadows: Text = "" }
pub Sources is Json
