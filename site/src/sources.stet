// What the engineer has pasted, just as it was pasted. Everything else is worked out from it.
import json { Json }

pub data Dump { key id: Text, name: Text, text: Text, is_used: Bool = true }
pub Dump is Json

pub data Sources {
  dumps: List<Dump> = [],
  calibration: Text = "",
  shadows: Text = "",
  model: Text = "",
}

pub Sources is Json

// One of the texts that can be pasted.
pub type Source = dump(id: Text) | calibration | shadows | model

pub fn Dump.title(self) -> Text {
  if @name.is_blank() { "Unnamed dump" } else { @name }
}

pub fn Sources.in_use(self) -> List<Source> {
  @dumps.filter(dump => dump.is_used).map(dump => Source.dump(dump.id))
    + [Source.calibration, Source.shadows, Source.model]
}

// Returns none for a dump that has been removed.
pub fn Sources.text_of(self, source: Source) -> edit Text? {
  match source {
    :dump(id) => (try @dumps.first_where(dump => dump.id == id)).text
    :calibration => @calibration
    :shadows => @shadows
    :model => @model
  }
}

pub fn Sources.set_text(edit self, source: Source, text: Str) {
  if edit @text_of(source) is some(kept) { kept = text }
}

pub fn Sources.change_dump(edit self, id: Str, make_change: fn(edit Dump)) {
  if edit @dumps.first_where(dump => dump.id == id) is some(found) { make_change(edit found) }
}

pub fn Sources.unused_name(self) -> Text {
  var number = @dumps.size + 1
  while @dumps.any(dump => dump.name == "Dump {number}") { number += 1 }
  "Dump {number}"
}

// Other dumps may have come and gone since this one was removed, and it may even be back already.
pub fn Sources.put_back(edit self, removed: Dump, at: Int) {
  if @dumps.all(dump => dump.id != removed.id) { @dumps.insert(min(at, @dumps.size), removed) }
}
