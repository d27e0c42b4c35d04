import ./scenes { burst, hour }

const box = "ABCU0000001"

test "in any order of uploads, a day gives all of its readings or none" {
  (last_size, first) = (each(1, 2, 3), each(0..3))
  batches = [burst(hour(0), 99_998), burst(hour(1), 1), burst(hour(2), last_size)]
  var logbook: Logbook = store.Table()
  for turn in 0..4 { _ = record(edit logbook, box, batches[(first + turn) % 3]) }

  expect spanning(logbook, box, hour(0), hour(2))?.size
    == if last_size == 1 { 100_000 } else { none }
}

test "an order's days give up to 2,000,000 readings" {
  set_time_limit(120s)
  var logbook: Logbook = store.Table()
  for day in 0..=20 {
    _ = record(edit logbook, box, burst(hour(24 * day), if day < 20 { 100_000 } else { 1 }))
  }

  expect spanning(logbook, box, hour(0), hour(24 * 19))?.size == 2_000_000
  expect spanning(logbook, box, hour(0), hour(24 * 20)) is none
}
