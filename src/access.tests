// These tests find every route by themselves, including any that are added later.
import json
import server/access_test { Customer }
import server/request_search
import server/scenarios { TestClient, anonymous }
import server/two_worlds
import ./scenes {
  add_order, container, enter_order, hour, hourly, instruction_for, order_body, planner, post_order,
  put_voyage, set_time, upload, with_server, with_voyage,
}
import ./shipments { Shipment, acknowledgement_json, alert }

with scenarios

// Containers are what's kept apart, and planners serve them all.
fn set_up_container(name: Str) -> Customer {
  index = access_test.names.find_where(each => each == name) else panic("it's one of the names")
  number = "ABCU000000{index}"
  _ = put_voyage("CF12", hour(100))
  _ = planner().get("/voyages/CF12")
  sender = container(number)
  acknowledge_each_kind(sender, "Told {name}'s ship")
  earlier = enter_order(order_body(number, hour(-20)).put("unloaded_at", hour(-15)))
  _ = set_time(earlier, "unloaded_at", hour(-10))
  order = add_order(number, hour(-5))
  _ = planner().patch(order, json.object().put("cargo", "{name}'s oranges").finish())
  _ = upload(sender, hourly(-5, -1, 0))
  _ = instruction_for(sender)
  _ = planner().get("/containers/{number}/readings/2027-03-01")

  Customer {
    people: [sender],
    staff: [planner()],
    staff_only: [
      "/voyages/*", "/orders/*", "/containers/:number/key", "/containers/:number/readings/:date",
    ],
  }
}

fn acknowledge_each_kind(sender: TestClient, note: Str) {
  shipment = Shipment { path: add_order(sender.name, hour(-60)), sender }
  shipment.send(1, -6, hour(-59))
  shipment.send(1, 30, hour(-58))
  shipment.send(1, 0, hour(-57))
  shipment.send(1, 8, hour(-50))
  expect shipment.alerts().map(seen => shipment.acknowledge(seen, note).status())
    == [200, 200, 200, 200, 200]
  _ = set_time(shipment.path, "unloaded_at", hour(-40))
}

test "each route keeps containers apart, and out of the planners' work" {
  set_time_limit(5m)
  access_test.run(with_server, set_up_container)
}

test "no sequence of requests breaks a rule" (seed: request_search.Seed) {
  request_search.run(with_server, seed, set_up_container)
}

// The test above can't repeat this request, since a container can only be booked once.
test "a container can't enter its own order" {
  with_voyage(() => {
    order = order_body("ABCU0000001", hour(0)).finish()
    expect container("ABCU0000001").post("/orders", order).status() == 403
  })
}

type Secret = order | readings

test "no reply or refusal tells a container or a stranger about another's order or readings" {
  secret = each(Secret.all)
  two_worlds.run(with_server, worlds => {
    _ = put_voyage("CF12", hour(100))
    (owner, other) = (container("ABCU0000001"), container("ABCU0000002"))
    others_order = add_order(other.name, hour(-5))
    _ = instruction_for(other)
    outsiders = [other, anonymous()]
    match secret {
      :order => {
        _ = worlds.secretly(
          owner: planner(),
          outsiders: outsiders,
          () => post_order(order_body(owner.name, hour(-5))),
        )
      }
      :readings => {
        _ = add_order(owner.name, hour(-5))
        _ = worlds.secretly(
          owner: owner,
          outsiders: outsiders,
          () => upload(owner, hourly(-5, 0, 0)),
        )
      }
    }

    // Its receipt mustn't count these as repeats.
    _ = upload(other, hourly(-1, 0, 0))
    frozen = acknowledgement_json(alert(:too_cold, 1, hour(-5), hour(0), -6), "Seen")
    for outsider in outsiders { _ = outsider.post("{others_order}/acknowledgements", frozen) }
    worlds.also_get([
      "/containers/{owner.name}/instruction",
      "/containers/{owner.name}/readings/2027-03-01",
    ])
  })
}
