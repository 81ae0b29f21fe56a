const tens = Axis { title: "", low: 0.0, high: 10.0 }

const gappy: List<Summary?> = [
  Summary { samples: 3, low: 1, median: 2, high: 4, smoothed: 2 },
  none,
  Summary { samples: 3, low: 5, median: 6, high: 9, smoothed: 6 },
  Summary { samples: 3, low: 3, median: 7, high: 8, smoothed: 7 },
]

test "neither the median nor the band crosses an empty slice" {
  expect median_line(gappy, tens) == "M0 800L125 800L250 800M500 400L625 400L875 300L1000 300"
  expect band(gappy, tens)
    == "M0 600L125 600L250 600L250 900L125 900L0 900Z"
      + "M500 100L625 100L875 200L1000 200L1000 700L875 700L625 500L500 500Z"
}

expect spans(gappy, true) == [Span { start: 1, end: 2 }]
expect extremes(gappy) == [1, 9] and extremes([none]).is_empty()
expect dots([Spot { x: 0.1, y: 0.25 }, Spot { x: 0.1001, y: 0.25 }]) == "M100 750h0"
