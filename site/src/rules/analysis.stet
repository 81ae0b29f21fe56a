// Runs the pipeline for every sensor, as the engineer has set it up.
import ./lookup { Table }
import ./pipeline { Plan, Sensor }
import ./repeats { Received }
import ./settings { Settings }
import ./stuck

// Each dump has what was received from each sensor. The sensors come back in order of name.
pub fn process_all(
  dumps: [Map<Text, List<Received>>],
  tables: Map<Text, Table>,
  plan: Plan,
  settings: Settings,
) -> List<Sensor> {
  // Each sensor that's in any dump appears once, and no other does.
  claim every dump in dumps {
    every name, _ in dump {
      any sensor in result { sensor.name == name }
    }
  }

  claim every sensor in result {
    any dump in dumps { dump.has(sensor.name) }
  }

  claim every later in 0..result.size {
    every earlier in 0..later { result[earlier].name < result[later].name }
  }

  // It's processed with its own copies from all the dumps, its own table and its own stuck rule.
  spec rule = stuck.Rule { samples: settings.stuck_samples, minutes: settings.stuck_minutes }
  claim every sensor in result {
    join_dumps(dumps).get(sensor.name) is some(received)
      and received == copies_of(dumps, sensor.name)
      and sensor == pipeline.process(
        sensor.name,
        received,
        tables.get(sensor.name),
        if settings.trusted.has(sensor.name) { none } else { rule },
        plan,
      )
  }

  // However the dumps overlap, nothing is lost or counted twice, and no conflict goes unflagged.
  claim every sensor in result {
    pipeline.accounts_for(sensor.judged, copies_of(dumps, sensor.name))
  }

  var sensors = join_dumps(dumps).map((name, received) => {
    pipeline.process(name, received, tables.get(name), settings.stuck_rule(name), plan)
  })

  sensors.sort_by(sensor => sensor.name[..])
  sensors
}

spec fn copies_of(dumps: [Map<Text, List<Received>>], name: Str) -> [Received] {
  dumps.flat_map(dump => dump.get(name) else [])
}

fn join_dumps(dumps: [Map<Text, List<Received>>]) -> Map<Text, List<Received>> {
  claim every name: Text {
    result.has(name) == any dump in dumps { dump.has(name) }
  }

  claim every name, received in result { received == copies_of(dumps, name) }

  var joined = Map<Text, List<Received>>()
  for at, dump in dumps {
    invariant every name: Text {
      joined.has(name) == any done in dumps[..at] { done.has(name) }
    }

    invariant every name: Text { (joined.get(name) else []) == copies_of(dumps[..at], name) }

    add_dump(edit joined, dump)
  }

  joined
}

fn add_dump(edit joined: Map<Text, List<Received>>, dump: Map<Text, List<Received>>) {
  claim every name: Text {
    joined.has(name) == ((old joined).has(name) or dump.has(name))
  }

  claim every name: Text {
    (joined.get(name) else []) == ((old joined).get(name) else []) + (dump.get(name) else [])
  }

  for name, received in dump { joined.get_or_insert(name, []).extend(received) }
}
