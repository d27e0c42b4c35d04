import ./scenes { hour, sample_order }
import ./treatment { Celsius, Terms }

fn reading(at: Int, probe: Probe, celsius: Celsius) -> Reading {
  Reading { at: hour(at), probe, celsius }
}

test "the latest readings are the required probes' last and warmest, by probe number" {
  order = Order { ..sample_order(), terms: Terms { ..sample_order().terms, probes: [3, 2, 1] } }
  readings = [
    reading(2, 2, 0),
    reading(2, 2, 3),
    reading(2, 2, 1),
    reading(1, 2, 9),
    reading(0, 1, 0),
    reading(3, 4, 0),
  ]
  expect inspect(order, readings, hour(3)).latest == [reading(0, 1, 0), reading(2, 2, 3)]
}

test "the latest readings are from loading up to now, or to unloading" {
  readings = [reading(-1, 2, 0), reading(1, 1, 0), reading(2, 1, 0), reading(3, 1, 0)]
  expect inspect(sample_order(), readings, hour(2)).latest == [reading(2, 1, 0)]

  unloaded = Order { ..sample_order(), unloaded_at: hour(1) }
  expect inspect(unloaded, readings, hour(2)).latest == [reading(1, 1, 0)]
}
