import server/scenarios { Reply, TestClient, power_loss, send_sigterm, start, wait }
import ./plan { Temperatures }
import ./scenes {
  add_order, container, hour, hourly, instruction_for, planner, sample_order, set_time, settings_in,
  upload, with_voyage,
}
import ./shipments { Shipment, at, set_clock, with_shipment }

with scenarios

const box = "ABCU0000001"
const path = "/containers/ABCU0000001/instruction"

fn settings_for(client: TestClient) -> Text { settings_in(client.get(path)) }

test "a container treats, holds once it's done, and treats again if that's taken back" {
  with_voyage(() => {
    _ = add_order(box, hour(-4))
    sender = container(box)
    _ = upload(sender, hourly(-4, -1, 0))
    expect settings_for(sender) == "treatment at 0.50"
    expect instruction_for(sender).int_at("log_every_seconds") == 1_800

    _ = upload(sender, hourly(0, 0, 0))
    expect settings_for(sender) == "holding at 4.00"

    _ = upload(sender, hourly(-2, -2, 5))
    expect settings_for(sender) == "treatment at 0.50"
  })
}

test "a transfer keeps the setpoint, and logs on the battery" {
  with_voyage(() => {
    (order, sender) = (add_order(box, hour(-4)), container(box))
    transfers = [Transfer { from: hour(1), until: hour(3) }]
    _ = planner().patch(order, json.object().put("transfers", transfers).finish())
    expect settings_for(sender) == "treatment at 0.50"
    expect instruction_for(sender).json_at("transfers") == json.encode(transfers)
    expect instruction_for(sender).json_at("log_on_battery") == "false"

    wait(1h)
    expect settings_for(sender) == "transfer at 0.50"
    expect instruction_for(sender).json_at("log_on_battery") == "true"
    _ = upload(sender, hourly(-4, 1, 0))
    expect settings_for(sender) == "transfer at 4.00"

    wait(2h)
    expect settings_for(sender) == "holding at 4.00"
    expect instruction_for(sender).int_at("transfers.size") == 0
  })
}

test "an instruction is for the open order, and only for that container and the planners" {
  with_voyage(() => {
    (first, sender) = (add_order(box, hour(-9)), container(box))
    _ = upload(sender, hourly(-9, -5, 0))
    _ = set_time(first, "unloaded_at", hour(-5))
    expect instruction_for(sender).text_at("error") == "no_open_order"

    _ = add_order(box, hour(5))
    expect settings_for(sender) == "treatment at 0.50"
    expect settings_for(planner()) == "treatment at 0.50"
    expect container("ABCU0000002").get(path).status() == 403
  })
}

test "a container that logs as it's told is treated, even if a reading is lost" {
  minutes = each(5, 7, 60, 1_440)
  with_voyage(() => {
    (order, sender) = (add_order(box, hour(-48)), container(box))
    terms = json.object().put("hours", 48).put("max_gap_minutes", minutes)
    _ = planner().patch(order, json.object().object("terms", terms).finish())
    interval = 1s * instruction_for(sender).int_at("log_every_seconds")

    var readings = List<Reading>()
    for count in 0..=48h.seconds().ceil_div(interval.seconds()) {
      for probe in 1..=2 {
        readings.push(Reading { at: hour(-48) + interval * count, probe, celsius: 0.5 })
      }
    }

    _ = readings.remove(2)
    wait(5m)
    expect upload(sender, readings).status() == 200
    expect planner().get(order).text_at("completed_at") == "{hour(0)}"
  })
}

fn planned(from: Str, until: Str, precool_by_celsius: PrecoolAmount?) -> Transfer {
  Transfer { from: at(from), until: at(until), precool_by_celsius }
}

fn Shipment.plan(self, transfers: List<Transfer>) {
  expect planner().patch(@path, json.object().put("transfers", transfers).finish()).status() == 200
}

fn Shipment.precool_setpoints(self) -> List<Celsius?> {
  shown = json.decode<List<ListedTransfer>>(@told().json_at("transfers"))
  shown.map(transfer => transfer.precool_setpoint_celsius)
}

test "a container is pre-cooled for the 6 hours before a transfer" {
  with_shipment(shipment => {
    shipment.plan([planned("18:00", "21:00", 1)])
    for (clock, settings, is_on_battery) in [
      ("11:59", "treatment at 0.50", false),
      ("12:00", "treatment at -0.50", false),
      ("17:59", "treatment at -0.50", false),
      ("18:00", "transfer at 0.50", true),
      ("21:00", "treatment at 0.50", false),
    ] {
      set_clock(at(clock))
      expect shipment.settings() == settings
      expect shipment.told().json_at("log_on_battery") == "{is_on_battery}"
    }

    expect shipment.told().json_at("transfers") == "[]"
  })
}

test "a container is told of a pre-cooling in advance, even after a restart" {
  is_clean = each(true, false)
  with_shipment(shipment => {
    shipment.plan([planned("18:00", "21:00", 1)])
    (told, report) = (shipment.told(), shipment.report())
    expect told.json_at("transfers")
      == `[{"from":"2027-01-05T18:00:00.000Z","until":"2027-01-05T21:00:00.000Z",`
        + `"precool_from":"2027-01-05T12:00:00.000Z","precool_setpoint_celsius":-0.50}]`
    expect report.json_at("order.transfers.0.precool_by_celsius") == "1.00"

    if is_clean { send_sigterm() } else { power_loss() }
    start([])
    expect shipment.told().body == told.body and shipment.report().body == report.body
  })
}

test "a container is pre-cooled even before its order is loaded" {
  with_shipment(probes: [1], now: "18:10", shipment => {
    _ = set_time(shipment.path, "loaded_at", at("20:00"))
    shipment.plan([planned("22:00", "23:00", 1)])
    expect shipment.settings() == "treatment at -0.50"

    report = shipment.report()
    expect report.text_at("phase") == "waiting" and report.text_at("port") == "on_track"
    expect report.text_at("earliest_completion") == "{at("22:00")}"
    expect report.json_at("alerts") == "[]"
  })
}

test "pre-cooling starts and ends to the microsecond" {
  transfers = [Transfer { from: hour(7), until: hour(8), precool_by_celsius: 1 }]
  order = Order { ..sample_order(), transfers }
  times = [hour(1) - 1us, hour(1), hour(7) - 1us, hour(7)]
  expect times.map(now => for_order(order, [], now).setpoint_celsius) == [0.5, -0.5, -0.5, 0.5]
}

test "pre-cooling starts from the holding setpoint, unless the completion is taken back" {
  with_shipment(shipment => {
    shipment.plan([planned("14:00", "15:00", 1)])
    shipment.send_cold_six()
    expect shipment.settings() == "holding at 3.00" and shipment.precool_setpoints() == [3]

    shipment.send(2, 3, at("09:30"))
    expect shipment.settings() == "treatment at -0.50" and shipment.precool_setpoints() == [-0.5]
  })
}

test "the largest pre-cooling that's under way applies, even during a transfer" {
  transfers: List<Transfer> = [
    planned("12:00", "13:00", 0.25),
    planned("16:00", "17:00", 1.2),
    planned("19:00", "20:00", 0.5),
  ]
  is_reversed = each(false, true)
  with_shipment(shipment => {
    shipment.plan(if is_reversed { transfers.reversed() } else { transfers })
    for (clock, settings) in [
      ("11:10", "treatment at -0.70"),
      ("12:30", "transfer at -0.70"),
      ("16:30", "transfer at 0.00"),
      ("17:00", "treatment at 0.00"),
      ("19:00", "transfer at 0.50"),
    ] {
      set_clock(at(clock))
      expect shipment.settings() == settings
    }
  })
}

test "each transfer is listed with its own pre-cooling, until it ends" {
  with_shipment(shipment => {
    shipment.plan([
      planned("12:00", "13:00", 0.25),
      planned("16:00", "17:00", 1.2),
      planned("19:00", "20:00", 0.5),
      planned("14:00", "15:00", none),
    ])
    expect shipment.precool_setpoints() == [0.25, -0.7, 0, none]
    set_clock(at("16:30"))
    expect shipment.precool_setpoints() == [-0.7, 0]
  })
}

test "pre-cooling stops at the damage limit" {
  with_shipment(shipment => {
    shipment.plan([planned("14:00", "15:00", 1.49)])
    expect shipment.settings() == "treatment at -0.99"
    shipment.plan([planned("14:00", "15:00", 1.51)])
    expect shipment.settings() == "treatment at -1.00" and shipment.precool_setpoints() == [-1]

    shipment.send_cold_six()
    expect shipment.settings() == "holding at 2.49"
    _ = planner().patch(shipment.path, `{"temperatures":{"holding_celsius":0}}`)
    expect shipment.settings() == "holding at -1.00" and shipment.precool_setpoints() == [-1]
  })
}

test "the coldest order that can be entered can be pre-cooled" {
  order = Order {
    ..sample_order(),
    temperatures: Temperatures {
      damage_limit_celsius: -100,
      treatment_celsius: -100,
      holding_celsius: -100,
    },
    transfers: [Transfer { from: hour(1), until: hour(2), precool_by_celsius: 5 }],
  }

  expect for_order(order, [], hour(0)).setpoint_celsius == -100
}

test "entering or dropping a pre-cooling changes nothing in a report but its order" {
  amount = each("", `,"precool_by_celsius":null`)
  plain = `{"from":"2027-01-05T14:00:00.000Z","until":"2027-01-05T15:00:00.000Z"`
  with_shipment(shipment => {
    expect planner().patch(shipment.path, "\{\"transfers\":[{plain}{amount}}]}").status() == 200
    shipment.send_both(8, at("11:00"))
    for warm in shipment.alerts() { _ = shipment.acknowledge(warm) }
    expect shipment.acknowledged() == [true, true]
    expect shipment.settings() == "treatment at 0.50"
    expect shipment.told().json_at("transfers") == "[{plain}}]"
    before = shipment.report()

    shipment.plan([planned("14:00", "15:00", 0.01)])
    expect shipment.settings() == "treatment at 0.49"
    after = shipment.report()
    expect after.body.replace(after.json_at("order"), before.json_at("order")) == before.body

    shipment.plan([planned("14:00", "15:00", none)])
    expect shipment.settings() == "treatment at 0.50"
    expect shipment.report().body == before.body
  })
}
