import server/scenarios { TestClient, wait }
import ./scenes {
  add_order, container, hour, hourly, planner, put_voyage, set_time, upload, with_server,
}

with scenarios

const box = "ABCU0000001"
const path = "/containers/ABCU0000001/instruction"

fn settings_for(client: TestClient) -> Text {
  reply = client.get(path)
  "{reply.text_at("mode")} at {reply.json_at("setpoint_celsius")}"
}

test "a container treats, holds once it's done, and treats again if that's taken back" {
  with_server(() => {
    _ = put_voyage("CF12", hour(100))
    _ = add_order(box, hour(-4))
    sender = container(box)
    _ = upload(sender, hourly(-4, -1, 0))
    expect settings_for(sender) == "treatment at 0.50"
    expect sender.get(path).int_at("log_every_seconds") == 1_800

    _ = upload(sender, hourly(0, 0, 0))
    expect settings_for(sender) == "holding at 4.00"

    _ = upload(sender, hourly(-2, -2, 5))
    expect settings_for(sender) == "treatment at 0.50"
  })
}

test "a transfer keeps the setpoint, and logs on the battery" {
  with_server(() => {
    _ = put_voyage("CF12", hour(100))
    (order, sender) = (add_order(box, hour(-4)), container(box))
    transfers = [Transfer { from: hour(1), until: hour(3) }]
    _ = planner().patch(order, json.object().put("transfers", transfers).finish())
    expect settings_for(sender) == "treatment at 0.50"
    expect sender.get(path).json_at("transfers") == json.encode(transfers)
    expect sender.get(path).json_at("log_on_battery") == "false"

    wait(1h)
    expect settings_for(sender) == "transfer at 0.50"
    expect sender.get(path).json_at("log_on_battery") == "true"
    _ = upload(sender, hourly(-4, 1, 0))
    expect settings_for(sender) == "transfer at 4.00"

    wait(2h)
    expect settings_for(sender) == "holding at 4.00"
    expect sender.get(path).int_at("transfers.size") == 0
  })
}

test "an instruction is for the open order, and only for that container and the planners" {
  with_server(() => {
    _ = put_voyage("CF12", hour(100))
    (first, sender) = (add_order(box, hour(-9)), container(box))
    _ = upload(sender, hourly(-9, -5, 0))
    _ = set_time(first, "unloaded_at", hour(-5))
    expect sender.get(path).text_at("error") == "no_open_order"

    _ = add_order(box, hour(5))
    expect settings_for(sender) == "treatment at 0.50"
    expect settings_for(planner()) == "treatment at 0.50"
    expect container("ABCU0000002").get(path).status() == 403
  })
}

test "a container that logs as it's told is treated, even if a reading is lost" {
  minutes = each(5, 7, 60, 1_440)
  with_server(() => {
    _ = put_voyage("CF12", hour(100))
    (order, sender) = (add_order(box, hour(-48)), container(box))
    terms = json.object().put("hours", 48).put("max_gap_minutes", minutes)
    _ = planner().patch(order, json.object().object("terms", terms).finish())
    interval = 1s * sender.get(path).int_at("log_every_seconds")

    var readings = List<Reading>()
    for count in 0..=48h.seconds().ceil_div(interval.seconds()) {
      for probe in 1..=2 {
        readings.push(Reading { at: hour(-48) + interval * count, probe, celsius: 0.5 })
      }
    }

    _ = readings.remove(2)
    wait(5m)
    expect upload(sender, readings).status() == 200
    expect planner().get(order).text_at("completed_at") == "{hour(0)}"
  })
}
