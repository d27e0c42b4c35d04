import server/scenarios { send_sigterm, start }
import ./scenes { hour, sample_order, set_time }
import ./shipments { alert, at, set_clock, with_shipment }
import ./treatment { Terms }
import ./trouble_model { Sample }

with scenarios

fn reading(at: Int, probe: Probe, celsius: Celsius) -> Reading {
  Reading { at: hour(at), probe, celsius }
}

fn Inspection.troubles(self) -> List<Trouble> { @findings.map(found => found.trouble) }

test "the latest readings are the required probes' last and warmest, by probe number" {
  order = Order { ..sample_order(), terms: Terms { ..sample_order().terms, probes: [3, 2, 1] } }
  readings = [
    reading(2, 2, 0),
    reading(2, 2, 3),
    reading(2, 2, 1),
    reading(1, 2, 9),
    reading(0, 1, 0),
    reading(3, 4, 0),
  ]
  expect inspect(order, readings, hour(3), none).latest == [reading(0, 1, 0), reading(2, 2, 3)]
}

test "the latest readings are from loading up to now, or to unloading" {
  readings = [reading(-1, 2, 0), reading(1, 1, 0), reading(2, 1, 0), reading(3, 1, 0)]
  expect inspect(sample_order(), readings, hour(2), none).latest == [reading(2, 1, 0)]

  unloaded = Order { ..sample_order(), unloaded_at: hour(1) }
  expect inspect(unloaded, readings, hour(2), none).latest == [reading(1, 1, 0)]
}

test "a reading at the moment of completion is still held to the agreed temperature" {
  expect inspect(sample_order(), [reading(5, 1, 3)], hour(5), hour(4)).troubles()
    == [alert(:probe_lost, 2, hour(0), hour(5), none)]
  expect inspect(sample_order(), [reading(4, 1, 3)], hour(5), hour(4)).troubles()
    == [alert(:too_warm, 1, hour(4), hour(4), 3), alert(:probe_lost, 2, hour(0), hour(4), none)]
}

test "a probe hasn't been cold at a time when it also read warm" {
  readings = [
    reading(0, 1, 0),
    reading(0, 1, 3),
    reading(1, 1, 20),
    reading(2, 1, 0),
    reading(2, 2, 0),
  ]
  expect inspect(sample_order(), readings, hour(2), none).troubles().is_empty()
}

test "an order that isn't loaded yet is in no trouble" {
  inspection = inspect(sample_order(), [reading(-90, 1, -6), reading(-60, 2, 9)], hour(-30), none)
  expect inspection == Inspection { latest: [], findings: [] }
}

test "exactly 24 hours of silence are allowed" {
  expect inspect(sample_order(), [], hour(24), none).troubles().is_empty()
  expect inspect(sample_order(), [], hour(24) + 1us, none).troubles()
    == [Trouble { kind: :silent, since: hour(0) }]
}

type Hour = Int where 0 <= it <= 6

test "findings agree with a plain model, in any order and with repeats" (
  samples: List<Sample>,
  completed: Hour?,
  unloaded: Hour?,
  asked: Hour,
  is_next_day: Bool,
  holds_cold: Bool,
) {
  // Holding at -1, a reading can be more than 2 °C over that and still be cold.
  holding_celsius: Celsius = if holds_cold { -1 } else { 4 }
  order = Order {
    ..sample_order(),
    temperatures: plan.Temperatures { ..sample_order().temperatures, holding_celsius },
    terms: Terms { ..sample_order().terms, probes: [2, 1] },
    unloaded_at: unloaded.map(count => hour(count)),
  }

  readings = samples.map(sample => sample.reading(hour(0)))
  now = hour(if is_next_day { asked + 24 } else { asked })
  completed_at = completed.map(count => hour(count))
  expected = trouble_model.inspection(order, readings, now, completed_at)
  expect inspect(order, readings, now, completed_at) == expected
  expect inspect(order, readings.reversed() + readings, now, completed_at) == expected
}

test "only a required probe's readings from loading up to now can be too cold" {
  with_shipment(shipment => {
    shipment.send_cold_six()
    shipment.send(4, -6, at("09:10"))
    shipment.send(1, -6, at("07:59"))
    shipment.send(1, -1, at("09:10"))
    shipment.send(1, -6, at("11:14"))
    report = shipment.report()
    expect report.json_at("alerts") == "[]"
    expect report.json_at("latest")
      == `[{"at":"2027-01-05T11:00:00.000Z","probe":1,"celsius":0.50},`
        + `{"at":"2027-01-05T11:00:00.000Z","probe":2,"celsius":0.50}]`

    set_clock(at("11:14"))
    expect shipment.alerts() == [alert(:too_cold, 1, at("11:14"), at("11:14"), -6)]
  })
}

test "frozen fruit keeps its verdict, and its alert outlasts unloading" {
  with_shipment(shipment => {
    frozen = shipment.treat_and_freeze()
    report = shipment.report()
    expect report.text_at("phase") == "complete" and report.text_at("port") == "on_track"
    expect shipment.settings() == "holding at 4.00"
    expect shipment.alerts() == [frozen]
    expect shipment.is_listed("alerts=new")
    expect not shipment.is_listed("alerts=new&outlook=will_miss")

    expect set_time(shipment.path, "unloaded_at", at("11:05")).status() == 200
    set_clock(at("11:10", day: 8))
    expect shipment.alerts() == [frozen]
    expect shipment.is_listed("status=unloaded&alerts=new") and not shipment.is_listed("alerts=new")
  })
}

test "too_warm spans the final run of warm times, and a probe that lags is lost" {
  with_shipment(shipment => {
    shipment.send(1, 9, at("08:30"))
    shipment.send(1, 0.5, at("09:00"))
    shipment.send(1, 8, at("09:30"))
    shipment.send(1, 0.5, at("11:00"))
    shipment.send(1, 1.11, at("11:00"))
    shipment.send(2, 0.5, at("10:00"))
    expect shipment.alerts() == [alert(:too_warm, 1, at("09:30"), at("11:00"), 8)]
    expect shipment.report().json_at("latest.0.celsius") == "1.11"

    shipment.send(1, 0.5, at("10:00"))
    heat = alert(:overheated, 1, at("09:30"), at("09:30"), 8)
    expect shipment.alerts() == [alert(:too_warm, 1, at("11:00"), at("11:00"), 1.11), heat]

    shipment.send(1, 0.5, at("11:05"))
    expect shipment.alerts() == [heat, alert(:probe_lost, 2, at("10:00"), at("11:05"), none)]
  })
}

test "treated fruit may be 2 °C over holding, unless its completion is taken back" {
  with_shipment(shipment => {
    shipment.send_cold_six()
    shipment.send(1, 6, at("11:04"))
    expect shipment.alerts().is_empty()

    shipment.send(1, 6.01, at("11:08"))
    expect shipment.alerts() == [alert(:too_warm, 1, at("11:08"), at("11:08"), 6.01)]

    shipment.send(2, 3, at("09:30"))
    expect shipment.alerts() == [alert(:too_warm, 1, at("11:04"), at("11:08"), 6.01)]
  })
}

test "fruit that overheated and cooled again keeps its verdict, and has an alert" {
  with_shipment(probes: [1], now: "18:10", shipment => {
    shipment.send_cold_three()
    shipment.send(1, 30, at("12:00"))
    shipment.send(1, 4, at("13:00"))
    shipment.send(1, 6.01, at("14:00"))
    shipment.send(1, 6, at("15:00"))
    shipment.send(1, 4, at("16:00"))
    report = shipment.report()
    expect report.json_at("alerts")
      == `[{"kind":"overheated","probe":1,"since":"2027-01-05T12:00:00.000Z",`
        + `"until":"2027-01-05T14:00:00.000Z","celsius":30.00,"acknowledged":null}]`
    expect shipment.is_listed("alerts=new")
    expect report.text_at("phase") == "complete" and report.text_at("port") == "on_track"
    expect report.text_at("completed_at") == "{at("11:00")}"
    expect shipment.settings() == "holding at 4.00"

    expect shipment.acknowledge(shipment.alerts()[0]).status() == 200
    expect shipment.is_listed("alerts=any") and not shipment.is_listed("alerts=new")
    send_sigterm()
    start([])
    expect shipment.is_listed("alerts=any") and not shipment.is_listed("alerts=new")
  })
}

test "heat is overheated once it's no longer in a too_warm, as after unloading" {
  with_shipment(probes: [1], now: "18:10", shipment => {
    shipment.send_cold_three()
    shipment.send(1, 30, at("12:00"))
    expect shipment.alerts() == [alert(:too_warm, 1, at("12:00"), at("12:00"), 30)]

    shipment.send(1, 4, at("13:00"))
    shipment.send(1, 9, at("14:00"))
    expect shipment.alerts() == [
      alert(:too_warm, 1, at("14:00"), at("14:00"), 9),
      alert(:overheated, 1, at("12:00"), at("12:00"), 30),
    ]

    expect set_time(shipment.path, "unloaded_at", at("15:00")).status() == 200
    expect shipment.alerts() == [alert(:overheated, 1, at("12:00"), at("14:00"), 30)]
    expect shipment.is_listed("status=unloaded&alerts=new")
  })
}

test "heat during the treatment is overheated, but cooling down after loading isn't" {
  with_shipment(probes: [1], now: "18:10", shipment => {
    shipment.send(1, 25, at("08:00"))
    shipment.send(1, 0.5, at("09:00"))
    shipment.send(1, 3, at("09:30"))
    shipment.send(1, 0.5, at("10:00"))
    expect shipment.alerts().is_empty()

    shipment.send(1, 20, at("10:30"))
    shipment.send(1, 0.5, at("11:00"))
    expect shipment.alerts() == [alert(:overheated, 1, at("10:30"), at("10:30"), 20)]
    report = shipment.report()
    expect report.text_at("phase") == "waiting"
    expect report.text_at("earliest_completion") == "{at("13:00")}"
  })
}

test "a probe that has never been cold has no alert once it's unloaded" {
  with_shipment(probes: [1], now: "18:10", shipment => {
    shipment.send(1, 25, at("08:00"))
    shipment.send(1, 30, at("09:00"))
    expect shipment.alerts() == [alert(:too_warm, 1, at("08:00"), at("09:00"), 30)]

    _ = set_time(shipment.path, "unloaded_at", at("10:00"))
    report = shipment.report()
    expect report.json_at("alerts") == "[]"
    expect report.text_at("phase") == "failed" and report.text_at("port") == "will_miss"
  })
}

test "a required probe that dies after the treatment is lost, until the order is unloaded" {
  with_shipment(shipment => {
    set_clock(at("12:10"))
    shipment.send_cold_six()
    shipment.send(4, 15, at("12:00"))
    expect shipment.alerts().is_empty()

    shipment.send(4, 15, at("12:01"))
    expect shipment.alerts() == [
      alert(:probe_lost, 1, at("11:00"), at("12:01"), none),
      alert(:probe_lost, 2, at("11:00"), at("12:01"), none),
    ]

    expect shipment.is_listed("alerts=new")
    expect shipment.report().text_at("phase") == "complete"
    expect shipment.settings() == "holding at 4.00"

    expect set_time(shipment.path, "unloaded_at", at("12:05")).status() == 200
    expect shipment.report().json_at("alerts") == "[]"
  })
}

test "a container is silent after 24 hours, until any probe reports" {
  with_shipment(shipment => {
    expect shipment.report().json_at("latest") == "[]"
    set_clock(at("08:00", day: 6) - 1s)
    expect shipment.alerts().is_empty()

    set_clock(at("08:01", day: 6))
    expect shipment.alerts() == [alert(:silent, none, at("08:00"), none, none)]

    set_clock(at("08:02", day: 7))
    shipment.send(4, 0.5, at("08:00", day: 7))
    expect shipment.alerts() == [
      alert(:probe_lost, 1, at("08:00"), at("08:00", day: 7), none),
      alert(:probe_lost, 2, at("08:00"), at("08:00", day: 7), none),
    ]
  })
}
