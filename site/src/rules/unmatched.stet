// Finds the tables and models that nothing uses. Their lines may be missing from another, by a slip
// that was made twice.
import ./lookup { Table }
import ./pipeline { Sensor }

// Each sensor that has a table or a model, but isn't among those that were heard.
pub fn sensors(
  tables: Map<Text, Table>,
  models: Map<Text, Map<Text?, Table>>,
  heard: [Sensor],
) -> List<Text> {
  claim every name: Text {
    result.has(name)
      == ((tables.has(name) or models.has(name)) and heard.all(sensor => sensor.name != name))
  }

  known = Set.of(heard.map(sensor => sensor.name))
  Set.of(tables.keys() + models.keys()).keys().filter(name => not known.has(name))
}

// Each mode that any sensor has a model for, but that isn't among those that were logged.
pub fn modes(models: Map<Text, Map<Text?, Table>>, logged: [Text]) -> List<Text> {
  claim every name: Text {
    result.has(name)
      == (not logged.has(name) and any _, by_mode in models { by_mode.has(some(name)) })
  }

  known = Set.of(logged)
  var found = Set<Text>()
  for _, by_mode in models {
    invariant every name: Text {
      found.has(name)
        == (not known.has(name)
          and any sensor, done in models { not _rest.has(sensor) and done.has(some(name)) })
    }

    add_unknown(edit found, by_mode, known)
  }

  found.keys()
}

fn add_unknown(edit found: Set<Text>, by_mode: Map<Text?, Table>, known: Set<Text>) {
  claim every name: Text {
    found.has(name) == ((old found).has(name) or (by_mode.has(some(name)) and not known.has(name)))
  }

  for mode, _ in by_mode {
    invariant every name: Text {
      found.has(name)
        == ((old found).has(name)
          or (by_mode.has(some(name)) and not _rest.has(some(name)) and not known.has(name)))
    }

    if mode is some(name) and not known.has(name) { found.add(name) }
  }
}
