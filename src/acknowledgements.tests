import tasks
import server/scenarios { anonymous, power_loss, send_sigterm, start }
import ./logbook
import ./plan { Order, Voyage }
import ./scenes { fill_day, hour, hourly, other_planner, planner, sample_order, set_time }
import ./shipments { acknowledgement_json, alert, at, set_clock, with_shipment }

with scenarios

test "an acknowledgement is answered with the report, and outlasts a restart" {
  is_clean = each(true, false)
  with_shipment(shipment => {
    reply = shipment.acknowledge(shipment.treat_and_freeze())
    expect reply.status() == 200
    signoff = json.decode_strict<Signoff>(reply.json_at("alerts.0.acknowledged"))
    expect signoff.by == "pat" and signoff.note == "Told the ship"
    expect signoff.at.round_down(1m) == at("11:10")

    if is_clean { send_sigterm() } else { power_loss() }
    start([])
    expect shipment.report().body == reply.body
    expect shipment.is_listed("alerts=any") and not shipment.is_listed("alerts=new")
  })
}

test "an alert that gets colder or starts sooner has to be acknowledged again" {
  is_colder = each(true, false)
  with_shipment(shipment => {
    frozen = shipment.treat_and_freeze()
    _ = shipment.acknowledge(frozen)
    shipment.send(2, -3, at("09:20"))
    expect shipment.acknowledged() == [true]

    if is_colder { shipment.send(2, -6.01, at("09:25")) } else { shipment.send(2, -2, at("09:05")) }
    expect shipment.acknowledged() == [false]
    stale = shipment.acknowledge(frozen)
    expect stale.status() == 409 and stale.text_at("error") == "alert_changed"

    _ = shipment.acknowledge(shipment.alerts()[0])
    expect shipment.acknowledged() == [true]
  })
}

test "each probe's alert is acknowledged by itself, for 24 hours more of readings" {
  with_shipment(shipment => {
    shipment.send_both(8, at("09:00"))
    _ = shipment.acknowledge(alert(:too_warm, 1, at("09:00"), at("09:00"), 8))
    expect shipment.acknowledged() == [true, false] and shipment.is_listed("alerts=new")
    _ = shipment.acknowledge(alert(:too_warm, 2, at("09:00"), at("09:00"), 8))
    expect shipment.acknowledged() == [true, true] and not shipment.is_listed("alerts=new")

    set_clock(at("09:10", day: 6))
    shipment.send_both(7, at("09:00", day: 6))
    expect shipment.acknowledged() == [true, true]
    shipment.send(1, 7, at("09:01", day: 6))
    expect shipment.acknowledged() == [false, true]
  })
}

test "a too_warm has to be acknowledged again once its probe has risen by more than 2 °C" {
  with_shipment(probes: [1], now: "18:10", shipment => {
    shipment.send(1, 25, at("08:00"))
    shipment.send(1, 8, at("09:00"))
    _ = shipment.acknowledge(shipment.alerts()[0])
    shipment.send(1, 1.5, at("10:00"))
    shipment.send(1, 2.5, at("11:00"))
    shipment.send(1, 3.5, at("12:00"))
    expect shipment.acknowledged() == [true]

    shipment.send(1, 3.51, at("13:00"))
    expect shipment.alerts() == [alert(:too_warm, 1, at("08:00"), at("13:00"), 25)]
    expect shipment.acknowledged() == [false] and shipment.is_listed("alerts=new")

    shipment.send(1, 2, at("14:00"))
    expect shipment.acknowledged() == [false]
    _ = shipment.acknowledge(shipment.alerts()[0])
    expect shipment.acknowledged() == [true] and not shipment.is_listed("alerts=new")
  })
}

test "a rise counts from the acknowledged until, by the warmest reading at each time" {
  with_shipment(probes: [1], now: "18:10", shipment => {
    shipment.send(1, 25, at("08:00"))
    shipment.send(1, 2, at("09:00") - 1us)
    shipment.send(1, 8, at("09:00"))
    _ = shipment.acknowledge(shipment.alerts()[0])
    shipment.send(1, 2, at("10:00"))
    shipment.send(1, 10, at("10:00"))
    expect shipment.acknowledged() == [true]

    shipment.send(1, 10.01, at("11:00"))
    expect shipment.acknowledged() == [false]
    shipment.send(1, 8.01, at("09:00"))
    expect shipment.acknowledged() == [true]
  })
}

test "a rise only ends its own probe's too_warm acknowledgement, in a reply too" {
  with_shipment(shipment => {
    shipment.send_both(-6, at("08:00"))
    shipment.send_both(25, at("09:00"))
    for seen in shipment.alerts() { _ = shipment.acknowledge(seen) }
    shipment.send_both(8, at("10:00"))
    shipment.send(1, 20, at("11:00"))
    expect shipment.acknowledged() == [true, true, false, true]

    reply = shipment.acknowledge(shipment.alerts()[3])
    expect reply.json_at("alerts.2.acknowledged") == "null" and not reply.contains("rises")
  })
}

test "an acknowledged too_warm that cools again leaves an overheated that's new" {
  with_shipment(probes: [1], now: "18:10", shipment => {
    shipment.send_cold_three()
    shipment.send(1, 30, at("12:00"))
    expect shipment.acknowledge(alert(:too_warm, 1, at("12:00"), at("12:00"), 30)).status() == 200
    expect not shipment.is_listed("alerts=new")

    shipment.send(1, 4, at("13:00"))
    expect shipment.alerts() == [alert(:overheated, 1, at("12:00"), at("12:00"), 30)]
    expect shipment.acknowledged() == [false] and shipment.is_listed("alerts=new")
  })
}

test "an overheated stays acknowledged through a second spell, unless that's hotter" {
  with_shipment(probes: [1], now: "18:10", shipment => {
    shipment.send_cold_three()
    shipment.send(1, 30, at("12:00"))
    shipment.send(1, 4, at("13:00"))
    _ = shipment.acknowledge(alert(:overheated, 1, at("12:00"), at("12:00"), 30))
    shipment.send(1, 30, at("14:00"))
    shipment.send(1, 4, at("15:00"))
    expect shipment.alerts() == [alert(:overheated, 1, at("12:00"), at("14:00"), 30)]
    expect shipment.acknowledged() == [true]

    shipment.send(1, 30.01, at("16:00"))
    shipment.send(1, 4, at("17:00"))
    expect shipment.alerts() == [alert(:overheated, 1, at("12:00"), at("16:00"), 30.01)]
    expect shipment.acknowledged() == [false]
  })
}

test "silence is acknowledged for 24 hours, with or without its nulls" {
  nulls = each("", `"probe":null,"until":null,"celsius":null,`)
  with_shipment(shipment => {
    set_clock(at("08:01", day: 6))
    body = `{"kind":"silent",` + nulls + `"since":"2027-01-05T08:00:00Z","note":"Told the ship"}`
    expect planner().post("{shipment.path}/acknowledgements", body).status() == 200

    set_clock(at("08:01", day: 7) - 1s)
    expect shipment.acknowledged() == [true]
    set_clock(at("08:02", day: 7))
    expect shipment.acknowledged() == [false]
  })
}

test "an acknowledgement with any value wrong saves nothing" {
  with_shipment(shipment => {
    frozen = shipment.treat_and_freeze()
    before = shipment.acknowledge(frozen, note: "Seen").body
    for wrong in [
      Trouble { ..frozen, kind: :too_warm },
      Trouble { ..frozen, probe: 1 },
      Trouble { ..frozen, probe: none },
      Trouble { ..frozen, since: at("09:15") + 1us },
      Trouble { ..frozen, until: at("09:30") },
      Trouble { ..frozen, until: none },
      Trouble { ..frozen, celsius: -6.01 },
      Trouble { ..frozen, celsius: none },
    ] {
      expect shipment.acknowledge(wrong).text_at("error") == "alert_changed"
      expect shipment.report().body == before
    }
  })
}

test "an alert can be acknowledged as it's shown, to the microsecond and after unloading" {
  with_shipment(shipment => {
    shipment.send(1, -6, at("09:00") + 123_456us)
    _ = set_time(shipment.path, "unloaded_at", at("11:05"))
    expect shipment.acknowledge(shipment.alerts()[0]).status() == 200

    power_loss()
    start([])
    expect shipment.acknowledged() == [true]
  })
}

test "an acknowledgement replaces the last one, but a repeat under its idempotency key doesn't" {
  with_shipment(shipment => {
    frozen = shipment.treat_and_freeze()
    (path, body) = ("{shipment.path}/acknowledgements", acknowledgement_json(frozen, "Seen"))
    retrying = planner().with_header("idempotency-key", "first-try")
    first = retrying.post(path, body)
    expect other_planner().post(path, body).text_at("alerts.0.acknowledged.by") == "sam"
    expect retrying.post(path, body).body == first.body
    expect shipment.report().text_at("alerts.0.acknowledged.by") == "sam"

    shipment.send(2, -7, at("09:25"))
    expect retrying.post(path, body).body == first.body
  })
}

test "an acknowledgement needs a planner, an order and a note of 1 to 500 characters" {
  with_shipment(shipment => {
    frozen = shipment.treat_and_freeze()
    (path, body) = ("{shipment.path}/acknowledgements", acknowledgement_json(frozen, "Seen"))
    expect shipment.sender.post(path, body).status() == 403
    expect anonymous().post(path, body).status() == 401
    expect planner().post("/orders/unknown/acknowledgements", body).status() == 404
    expect planner().post(path, body.replace(`"note"`, `"by":"sam","note"`)).status() == 400
    expect shipment.acknowledge(frozen, note: "").status() == 400
    expect shipment.acknowledge(frozen, note: "é".repeat(501)).status() == 400
    expect shipment.acknowledged() == [false]
    expect shipment.acknowledge(frozen, note: "é".repeat(500)).status() == 200
  })
}

test "an order that can't be judged can't be acknowledged, and is named in a search for alerts" {
  with_shipment(shipment => {
    frozen = shipment.treat_and_freeze()
    fill_day(shipment.sender, at("08:00"), 100_000, probe: 3)
    reply = shipment.acknowledge(frozen)
    expect reply.status() == 409 and reply.text_at("error") == "too_many_readings"
    for filter in ["new", "any"] {
      expect "/orders/{planner().get("/orders?alerts={filter}").text_at("unjudged.0")}"
        == shipment.path
    }
  })
}

test "an acknowledgement changes no verdict or instruction" {
  with_shipment(shipment => {
    frozen = shipment.treat_and_freeze()
    (report, told) = (shipment.report(), shipment.told())
    reply = shipment.acknowledge(frozen)
    expect reply.body.replace(reply.json_at("alerts.0.acknowledged"), "null") == report.body
    expect shipment.told().body == told.body and not told.contains("alert")
  })
}

test "acknowledgements made at once are both kept, and hide no reading that arrives with them" {
  with_shipment(shipment => {
    shipment.send_both(-6, at("08:30"))
    shipment.send(1, 8, at("09:00"))
    seen = shipment.alerts()
    simulate(only: [], () => {
      _ = tasks.all(
        () => tasks.map_index(3, i => shipment.acknowledge(seen[i]).status()),
        () => shipment.send(1, 9, at("09:10")),
      )
    })

    expect shipment.acknowledged() == [true, true, false]
  })
}

test "acknowledgements outlast a change that leaves the container, terms and temperatures alone" {
  with_shipment(shipment => {
    _ = shipment.acknowledge(shipment.treat_and_freeze())
    for patch in [
      `{"cargo":"lemons"}`,
      `{"temperatures":{"holding_celsius":4}}`,
      `{"container":"ABCU1234560","terms":{"probes":[2,1]}}`,
      `{"loaded_at":"2027-01-05T07:00:00Z"}`,
      `{"unloaded_at":"2027-01-05T09:40:00Z"}`,
    ] {
      expect planner().patch(shipment.path, patch).status() == 200
      expect shipment.acknowledged() == [true]
    }
  })
}

test "changing the container, terms or temperatures drops the acknowledgements for good" {
  patch = each(
    `{"temperatures":{"holding_celsius":5}}`,
    `{"terms":{"max_gap_minutes":90}}`,
    `{"terms":{"probes":[1,2]}}`,
    `{"container":"ABCU0000002"}`,
  )

  with_shipment(shipment => {
    original = shipment.acknowledge(shipment.treat_and_freeze()).json_at("order")
    expect planner().patch(shipment.path, patch).status() == 200
    expect not shipment.acknowledged().has(true)
    expect planner().patch(shipment.path, original).status() == 200
    expect shipment.acknowledged() == [false]
  })
}

test "an acknowledgement that races a new damage limit is never saved after it" {
  with_shipment(shipment => {
    frozen = shipment.treat_and_freeze()
    simulate(only: [], () => {
      _ = tasks.all(
        () => planner().patch(shipment.path, `{"temperatures":{"damage_limit_celsius":-9}}`),
        () => shipment.acknowledge(frozen),
      )
    })

    _ = planner().patch(shipment.path, `{"temperatures":{"damage_limit_celsius":-1}}`)
    expect shipment.acknowledged() == [false]
  })
}

test "a judgment holds until its order, its arrival time or its readings change" {
  var state = State {}
  voyage = Voyage { vessel: "Cape Flora", port: "USPHL", arrives_at: hour(5) }
  state.voyages.put("CF12", voyage)
  state.orders.put("first", sample_order())
  _ = logbook.record(edit state.logbook, "ABCU0000001", hourly(0, 2, 0))
  judgment = judge(state, "first", hour(4))

  for number in ["ABCU0000001", "ABCU0000002"] {
    _ = logbook.record(edit state.logbook, number, hourly(0, 2, 0))
  }

  expect judgment.still_holds(state)

  match each("order", "voyage", "readings") {
    "order" => state.orders.put("first", Order { ..sample_order(), loaded_at: hour(1) })
    "voyage" => state.voyages.put("CF12", Voyage { ..voyage, arrives_at: hour(6) })
    else => {
      _ = logbook.record(edit state.logbook, "ABCU0000001", hourly(1, 1, 9))
    }
  }

  expect not judgment.still_holds(state)
}
