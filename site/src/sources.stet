// What the engineer has pasted, just as it was pasted. Everything else is worked out from it.
import json { Json }

pub data Dump { key id: Text, name: Text, text: Text, is_used: Bool = true }
pub Dump is Json

pub data Sources {
  dumps: List<Dump> = [],
  calibration: Text = "",
  shadows: Text = "",
  model: Text = "",
  mode_log: Text = "",
}

pub Sources is Json

// One of the texts that can be pasted.
pub type Source = dump(id: Text) | calibration | shadows | model | mode_log

pub fn Dump.title(self) -> Text {
  if @name.is_blank() { "Unnamed dump" } else { @name }
}

pub fn Sources.in_use(self) -> List<Source> {
  @dumps.filter(dump => dump.is_used).map(dump => Source.dump(dump.id))
    + [Source.calibration, Source.shadows, Source.model, Source.mode_log]
}

// Returns none for a dump that has been removed.
pub fn Sources.text_of(self, source: Source) -> edit Text? {
  match source {
    :dump(id) => (try @dumps.first_where(dump => dump.id == id)).text
    :calibration => @calibration
    :shadows => @shadows
    :model => @model
    :mode_log => @mode_log
  }
}

pub fn Sources.set_text(edit self, source: Source, text: Str) {
  if edit @text_of(source) is some(kept) { kept = text }
}

pub fn Sources.change_dump(edit self, id: Str, make_change: fn(edit Dump)) {
  if edit @dumps.first_where(dump => dump.id == id) is some(found) { make_change(edit found) }
}

pub fn Sources.unused_name(self) -> Text {
  var number = @dumps.size + 1
  while @dumps.any(dump => dump.name == "Dump {number}") { number += 1 }
  "Dump {number}"
}

// Other dumps may have come and gone since this one was removed, and it may even be back already.
pub fn Sources.put_back(edit self, removed: Dump, at: Int) {
  if @dumps.all(dump => dump.id != removed.id) { @dumps.insert(min(at, @dumps.size), removed) }
}

// A source is made up while its text is exactly the example's, even if it's renamed or switched
// off.
pub fn Sources.made_up(self, example: Sources) -> List<Source> {
  claim every id: Text {
    result.has(:dump(id)) == any dump in @dumps {
      dump.id == id and any other in example.dumps { other.text == dump.text }
    }
  }

  claim result.has(:calibration) == (@calibration == example.calibration)
  claim result.has(:shadows) == (@shadows == example.shadows)
  claim result.has(:model) == (@model == example.model)
  claim not result.has(:mode_log)

  var found = @dumps.filter(dump => dump.is_from(example)).map(dump => Source.dump(dump.id))
  if @calibration == example.calibration { found.push(:calibration) }
  if @shadows == example.shadows { found.push(:shadows) }
  if @model == example.model { found.push(:model) }
  found
}

// The example has no mode log, so a blank one is nobody's.
pub fn Sources.is_all_made_up(self, example: Sources) -> Bool {
  @dumps.all(dump => dump.is_from(example))
    and @calibration == example.calibration
    and @shadows == example.shadows
    and @model == example.model
    and @mode_log.is_blank()
}

pub fn Sources.without_made_up(self, example: Sources) -> Sources {
  // Nothing of the example is left to mix with the engineer's data.
  claim every source in result.made_up(example) {
    source is not :dump(_) and result.text_of(source) == ""
  }

  // Nothing of the engineer's is lost or changed.
  claim result.dumps == @dumps.filter(dump => example.dumps.all(other => other.text != dump.text))
  claim @calibration == example.calibration or result.calibration == @calibration
  claim @shadows == example.shadows or result.shadows == @shadows
  claim @model == example.model or result.model == @model
  claim result.mode_log == @mode_log

  Sources {
    dumps: @dumps.filter(dump => not dump.is_from(example)),
    calibration: if @calibration == example.calibration { "" } else { @calibration },
    shadows: if @shadows == example.shadows { "" } else { @shadows },
    model: if @model == example.model { "" } else { @model },
    mode_log: @mode_log,
  }
}

fn Dump.is_from(self, example: Sources) -> Bool { example.dumps.any(dump => dump.text == @text) }
