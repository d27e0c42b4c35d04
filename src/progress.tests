import ./scenes { hour, hourly, sample_order }
import ./trouble_model { Sample }

fn ship(arrival_hour: Int) -> Voyage {
  Voyage { vessel: "Cape Flora", port: "USPHL", arrives_at: hour(arrival_hour) }
}

test "a running stretch is on track if it ends by the arrival" {
  progress = assess(sample_order(), hourly(0, 2, 0), hour(3))
  expect progress.phase == :running and progress.earliest_completion == hour(4)
  expect progress.for_port(ship(4)) == :on_track and progress.for_port(ship(3)) == :will_miss
}

test "a warm spell puts the completion back" {
  warm = hourly(0, 1, 0) + hourly(2, 3, 5)
  waiting = assess(sample_order(), warm, hour(3))
  expect waiting.phase == :waiting and waiting.earliest_completion == hour(7) + 1us
  expect assess(sample_order(), warm + hourly(4, 5, 0), hour(5)).earliest_completion == hour(8)
}

test "a silent container is unconfirmed, unless it has time to start over" {
  progress = assess(sample_order(), hourly(0, 1, 0), hour(3))
  expect progress.earliest_completion == hour(4) and progress.cautious_completion == hour(7)
  expect progress.for_port(ship(6)) == :unconfirmed and progress.for_port(ship(7)) == :on_track
  expect assess(sample_order(), hourly(0, 1, 0), hour(500)).phase == :running
}

test "a container can't start over at a warm reading" {
  second = (hourly(1, 4, 0) + hourly(5, 5, 9)).filter(reading => reading.probe == 2)
  progress = assess(sample_order(), hourly(0, 0, 0) + second, hour(5))
  expect progress.earliest_completion == hour(4) and progress.cautious_completion == hour(9) + 1us
  expect progress.for_port(ship(9)) == :unconfirmed
}

test "readings are overdue just after the order's own gap limit" {
  minutes: treatment.GapMinutes = each(5, 60, 1_440)
  terms = treatment.Terms { ..sample_order().terms, hours: 48, max_gap_minutes: minutes }
  order = Order { ..sample_order(), terms }
  last_heard = hour(0) + 5m
  readings = hourly(0, 0, 0) + hourly(0, 0, 0).map(reading => Reading { ..reading, at: last_heard })

  due = last_heard + 1m * minutes
  expect assess(order, readings, due).for_port(ship(48)) == :on_track
  expect assess(order, readings, due + 1us).for_port(ship(48)) == :unconfirmed

  // One probe that's up to date doesn't cover for the other.
  fresh = Reading { at: due, probe: 1, celsius: 0 }
  expect assess(order, readings + [fresh], due + 1us).for_port(ship(48)) == :unconfirmed
}

test "an order that isn't loaded yet counts from its loading" {
  progress = assess(sample_order(), hourly(-9, -3, 0), hour(-3))
  expect progress.phase == :waiting and progress.cautious_completion == hour(4)
}

test "a treatment that ends on the quay misses the port, but may make the connection" {
  progress = assess(sample_order(), hourly(0, 4, 0), hour(50))
  expect progress.phase == :complete and progress.for_port(ship(3)) == :will_miss
  expect progress.for_connection(ship(3), hour(4)) == :on_track
  expect progress.for_connection(ship(2), hour(3)) == :will_miss
}

test "a late ship misses the connection, even with treated fruit" {
  progress = assess(sample_order(), hourly(0, 4, 0), hour(5))
  expect progress.for_port(ship(9)) == :on_track
  expect progress.for_connection(ship(9), hour(8)) == :will_miss
}

test "readings from after unloading, or from a clock that's ahead, don't complete a treatment" {
  unloaded = assess(Order { ..sample_order(), unloaded_at: hour(3) }, hourly(0, 9, 0), hour(9))
  expect unloaded.phase == :failed and unloaded.for_port(ship(100)) == :will_miss
  expect assess(sample_order(), hourly(0, 4, 0), hour(4) - 1m).phase == :running
}

test "warm readings from before loading do no harm, and cold ones don't count" {
  warm = Reading { at: hour(0) - 1m, probe: 1, celsius: 1.11 }
  treated = assess(sample_order(), hourly(0, 4, 1.1) + [warm], hour(9))
  expect treated.stretch.completed_at(sample_order().terms) == hour(4)
  expect assess(sample_order(), hourly(-1, 3, 1.1), hour(9)).phase == :running
}

test "late readings can still complete an order that has been unloaded" {
  order = Order { ..sample_order(), unloaded_at: hour(4) }
  expect assess(order, hourly(0, 3, 0), hour(4)).for_port(ship(100)) == :unconfirmed
  expect assess(order, hourly(0, 4, 0), hour(9)).for_port(ship(100)) == :on_track
}

type Hour = Int where 0 <= it <= 6

test "cold readings after each probe's last one bring about the earliest completion" (
  samples: List<Sample>,
  unloaded: Hour?,
) {
  order = Order {
    ..sample_order(),
    terms: treatment.Terms { ..sample_order().terms, hours: 2 },
    unloaded_at: unloaded.map(count => hour(count)),
  }

  end = hour(unloaded else 9)
  var readings = samples.map(sample => sample.reading(hour(0))).filter(reading => reading.at <= end)
  forecast = assess(order, readings, hour(6)).earliest_completion
  for probe in order.terms.probes {
    own = readings.filter(reading => reading.probe == probe and reading.at >= hour(0))
    var at = own.map(reading => reading.at + 1us).max() else hour(0)
    if at <= end { readings.push(Reading { at: end, probe, celsius: 0 }) }
    while at < end {
      readings.push(Reading { at, probe, celsius: 0 })
      at += 1h
    }
  }

  expect assess(order, readings, hour(9)).stretch.completed_at(order.terms) == forecast
}
