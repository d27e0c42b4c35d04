import ./scenes { hour, sample_order }
import ./treatment { Terms }
import ./trouble_model { Sample }

fn reading(at: Int, probe: Probe, celsius: Celsius) -> Reading {
  Reading { at: hour(at), probe, celsius }
}

test "the latest readings are the required probes' last and warmest, by probe number" {
  order = Order { ..sample_order(), terms: Terms { ..sample_order().terms, probes: [3, 2, 1] } }
  readings = [
    reading(2, 2, 0),
    reading(2, 2, 3),
    reading(2, 2, 1),
    reading(1, 2, 9),
    reading(0, 1, 0),
    reading(3, 4, 0),
  ]
  expect inspect(order, readings, hour(3), none).latest == [reading(0, 1, 0), reading(2, 2, 3)]
}

test "the latest readings are from loading up to now, or to unloading" {
  readings = [reading(-1, 2, 0), reading(1, 1, 0), reading(2, 1, 0), reading(3, 1, 0)]
  expect inspect(sample_order(), readings, hour(2), none).latest == [reading(2, 1, 0)]

  unloaded = Order { ..sample_order(), unloaded_at: hour(1) }
  expect inspect(unloaded, readings, hour(2), none).latest == [reading(1, 1, 0)]
}

test "a reading at the moment of completion is still held to the agreed temperature" {
  expect inspect(sample_order(), [reading(5, 1, 3)], hour(5), hour(4)).troubles.is_empty()
  expect inspect(sample_order(), [reading(4, 1, 3)], hour(5), hour(4)).troubles
    == [Trouble { kind: :too_warm, probe: 1, since: hour(4), until: hour(4), celsius: 3 }]
}

test "an order that isn't loaded yet is in no trouble" {
  findings = inspect(sample_order(), [reading(-90, 1, -6), reading(-60, 2, 9)], hour(-30), none)
  expect findings == Findings { latest: [], troubles: [] }
}

type Hour = Int where 0 <= it <= 6

test "findings agree with a plain model, in any order and with repeats" (
  samples: List<Sample>,
  completed: Hour?,
  unloaded: Hour?,
  asked: Hour,
  is_next_day: Bool,
) {
  order = Order {
    ..sample_order(),
    terms: Terms { ..sample_order().terms, probes: [2, 1] },
    unloaded_at: unloaded.map(count => hour(count)),
  }

  readings = samples.map(sample => sample.reading(hour(0)))
  now = hour(if is_next_day { asked + 24 } else { asked })
  completed_at = completed.map(count => hour(count))
  expected = trouble_model.findings(order, readings, now, completed_at)
  expect inspect(order, readings, now, completed_at) == expected
  expect inspect(order, readings.reversed() + readings, now, completed_at) == expected
}
