import ./planning { plan_for }
import ./tally { Tally }

const hour = 3_600_000

// The values are few, so that copies overlap, conflict and stick.
type Hour = Int where 0 <= it <= 13
type Raw = Int where 0 <= it <= 3
data Sent { is_in_first_dump: Bool, hour: Hour, raw: Raw }

// A slow model that shares no code with the pipeline. The table covers 1 to 3, at 10 degrees a
// count. Orbits begin at hours 1 and 7, and end at 13. Three alike over three hours are stuck.
fn modeled_slice(sent: [Sent], slice: Int) -> List<Int> {
  var agreed = List<(Int, Int)>(), found = List<Int>()
  for time in 0..=13 {
    raws = Set.of(sent.filter(one => one.hour == time).map(one => Int(one.raw))).keys()
    if raws is [raw] { agreed.push((time, raw)) }
  }

  for at, (time, raw) in agreed {
    var first = at, last = at
    while first > 0 and agreed[first - 1].1 == raw { first -= 1 }
    while last + 1 < agreed.size and agreed[last + 1].1 == raw { last += 1 }
    is_stuck = last - first >= 2 and agreed[last].0 - agreed[first].0 >= 3
    if raw >= 1 and not is_stuck and 1 <= time < 13 and (time - 1) % 6 / 2 == slice {
      found.push(raw * 10_000)
    }
  }

  found.sorted()
}

test "the pipeline agrees with a slow model" (sent: List<Sent>) {
  var dumps = List.filled(2, Map<Text, List<Received>>())
  for one in sent {
    dump = if one.is_in_first_dump { 0 } else { 1 }
    dumps[dump].get_or_insert("A", [])
      .push(Received { time: one.hour * hour, counts: one.raw, dump, line: 1 })
  }

  var tables = Map<Text, Table>()
  tables["A"] = Table([
    lookup.Point { input: 1, temperature: 10_000 },
    lookup.Point { input: 3, temperature: 30_000 },
  ])
  settings = Settings { slices: 3, stuck_samples: 3, stuck_minutes: 180 }
  sensors = process_all(dumps, tables, plan_for([7 * hour, hour, 13 * hour], settings), settings)
  expect Tally.of(sensors).received == sent.size
  sensor = sensors.first() else return
  for slice, summary in sensor.curve {
    all = modeled_slice(sent, slice)
    expect (summary?.samples else 0) == all.size
    found = summary else continue
    middle = (all[(all.size - 1) / 2] + all[all.size / 2]) / 2
    expect found.low == all[0] and found.median == middle and found.high == all[all.size - 1]
  }
}
