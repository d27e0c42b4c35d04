import server/scenarios { wait }
import ./scenes {
  add_order, container, fill_day, hour, hourly, planner, put_voyage, report_without_order, set_time,
  upload, with_server, with_voyage,
}
import ./shipments { Shipment, at, with_shipment }

with scenarios

const box = "ABCU0000001"

test "a report follows late readings and a new arrival time" {
  with_server(() => {
    _ = put_voyage("CF12", hour(1))
    (order, sender) = (add_order(box, hour(-6)), container(box))
    _ = upload(sender, hourly(-6, -4, 0) + hourly(-2, 0, 0))
    gapped = planner().get(order)
    expect gapped.text_at("phase") == "running" and gapped.text_at("last_break.cause") == "gap"
    expect gapped.text_at("earliest_completion") == "{hour(2)}"
    expect gapped.text_at("port") == "will_miss" and gapped.json_at("connection") == "null"

    _ = put_voyage("CF12", hour(2))
    _ = set_time(order, "connection_leaves_at", hour(1))
    delayed = planner().get(order)
    expect delayed.text_at("port") == "on_track" and delayed.text_at("connection") == "will_miss"

    _ = upload(sender, hourly(-3, -3, 0))
    mended = planner().get(order)
    expect mended.text_at("phase") == "complete" and mended.text_at("completed_at") == "{hour(-2)}"
    expect mended.text_at("stretch.from") == "{hour(-6)}"
    expect mended.text_at("stretch.until") == "{hour(-2)}"

    _ = upload(sender, [Reading { at: hour(-3) + 30m, probe: 2, celsius: 3 }])
    spoiled = planner().get(order)
    expect spoiled.json_at("completed_at") == "null" and spoiled.int_at("last_break.probe") == 2

    wait(2h)
    expect planner().get(order).text_at("port") == "unconfirmed"
  })
}

test "each of a container's cargoes is judged by its own readings" {
  with_voyage(() => {
    _ = upload(container(box), hourly(-14, -6, 0))
    first = add_order(box, hour(-14))
    _ = set_time(first, "unloaded_at", hour(-11))
    second = add_order(box, hour(-10))
    expect planner().get(first).text_at("phase") == "failed"
    expect planner().get(second).text_at("completed_at") == "{hour(-6)}"
  })
}

data Forecast is Json { phase: Phase, port: Outlook, earliest_completion: Moment? }

fn forecast(shipment: Shipment) -> (Phase, Outlook, Moment?) {
  shown = json.decode<Forecast>(shipment.report().body)
  (shown.phase, shown.port, shown.earliest_completion)
}

test "a stretch can't start until a microsecond after a warm last reading" {
  with_shipment(probes: [1], now: "18:10", shipment => {
    _ = put_voyage("CF12", at("11:00"))
    shipment.send(1, 9, at("09:00"))
    expect forecast(shipment) == (:waiting, :will_miss, some(at("11:00") + 1us))
    expect shipment.report().text_at("earliest_completion") == "2027-01-05T11:00:00.000001Z"
    expect shipment.is_listed("outlook=will_miss")

    _ = put_voyage("CF12", at("12:00"))
    expect forecast(shipment) == (:waiting, :unconfirmed, some(at("11:00") + 1us))
    _ = set_time(shipment.path, "unloaded_at", at("11:00"))
    expect forecast(shipment) == (:failed, :will_miss, none)
  })
}

test "a stretch can start at a cold last reading" {
  with_shipment(probes: [1], now: "18:10", shipment => {
    shipment.send(1, 0.5, at("09:00"))
    for arrival in ["11:00", "12:00"] {
      _ = put_voyage("CF12", at(arrival))
      expect forecast(shipment) == (:waiting, :unconfirmed, some(at("11:00")))
    }

    _ = set_time(shipment.path, "unloaded_at", at("11:00"))
    expect forecast(shipment) == (:waiting, :unconfirmed, some(at("11:00")))
  })
}

test "a stretch that starts after one probe's warm reading can run into another's" {
  with_shipment(probes: [1, 2], now: "18:10", shipment => {
    _ = put_voyage("CF12", at("12:00"))
    shipment.send(1, 9, at("09:00"))
    shipment.send_cold_three(probe: 2)
    shipment.send(2, 9, at("11:30"))
    expect forecast(shipment) == (:waiting, :will_miss, some(at("13:30") + 1us))
  })
}

test "fruit that's unloaded before the reading that would confirm it stays unconfirmed" {
  with_shipment(probes: [1], now: "18:10", shipment => {
    for clock in ["09:00", "09:29", "09:59", "10:29", "10:59", "11:29"] {
      shipment.send(1, 0.5, at(clock))
    }

    _ = set_time(shipment.path, "unloaded_at", at("11:20"))
    expect forecast(shipment) == (:running, :unconfirmed, some(at("11:00")))
    _ = set_time(shipment.path, "unloaded_at", at("11:29"))
    expect forecast(shipment) == (:complete, :on_track, some(at("11:00")))
    expect shipment.report().text_at("completed_at") == "{at("11:00")}"
  })
}

test "a late warm reading takes back a completion if it's the first at or after the stretch's end" {
  with_shipment(probes: [1], now: "18:10", shipment => {
    for clock in ["09:00", "10:00", "10:30", "11:30"] { shipment.send(1, 0.5, at(clock)) }
    shipment.send(1, 3, at("11:40"))
    expect shipment.report().text_at("phase") == "complete"
    expect shipment.report().text_at("completed_at") == "{at("11:00")}"
    expect shipment.alerts().is_empty() and shipment.settings() == "holding at 4.00"

    shipment.send(1, 0.5, at("12:00"))
    shipment.send(1, 3, at("11:10"))
    expect forecast(shipment) == (:waiting, :on_track, some(at("14:00")))
    expect shipment.settings() == "treatment at 0.50"
  })
}

test "a day that overfills after unloading takes away a finished order's report" {
  with_shipment(probes: [1], now: "18:10", shipment => {
    shipment.send_cold_three()
    _ = set_time(shipment.path, "unloaded_at", at("11:30"))
    for probe in 5..=7 { fill_day(shipment.sender, at("12:00"), 25_000, probe) }
    fill_day(shipment.sender, at("12:00"), 24_997, probe: 8)
    expect shipment.report().text_at("phase") == "complete"

    shipment.send(8, 0, at("18:00"))
    refused = shipment.report()
    expect refused.status() == 409 and refused.text_at("error") == "too_many_readings"
    page = planner().get("/orders?status=unloaded")
    expect page.int_at("orders.size") == 0
    expect "/orders/{page.text_at("unjudged.0")}" == shipment.path
  })
}

type Hour = Int where -14 <= it <= -5
type Batches = List<List<(Hour, Bool)>> where it.size <= 4

test "the same readings give the same report, however they're uploaded" (batches: Batches) {
  with_voyage(() => {
    (one, other) = (container(box), container("ABCU0000002"))
    orders = [add_order(one.name, hour(-14)), add_order(other.name, hour(-14))]

    var all = List<Reading>()
    for batch in batches {
      readings =
        batch.flat_map(((from, is_warm)) => hourly(from, from + 1, if is_warm { 5 } else { 0 }))
      expect upload(one, readings).status() == 200
      all.extend(readings)
    }

    for batch in (all + all).reversed().chunks(all.size / 2 + 1) {
      expect upload(other, copy batch).status() == 200
    }

    expect report_without_order(orders[0]) == report_without_order(orders[1])
  })
}
