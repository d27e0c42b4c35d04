import server/scenarios
import ./plan { Voyage }
import ./scenes {
  add_order, container, hour, hourly, planner, put_voyage, sample_order, set_time, upload,
  with_server, with_voyage,
}
import ./shipments { Shipment }

with scenarios

// The last digits of the containers that a search finds, from all of its pages.
fn listed(query: Str, cursor: Str = "") -> Text {
  var digits = "", after: Text = cursor
  loop {
    page = planner().get("/orders?limit=2&after={after}&{query}")
    for i in 0..page.int_at("orders.size") {
      digits.add(page.text_at("orders.{i}.order.container")[10..])
    }

    if page.json_at("next") == "null" { return digits }
    after = page.text_at("next")
  }
}

test "planners can list the containers that will miss their port or connection" {
  with_server(() => {
    _ = put_voyage("CF12", hour(2))
    _ = put_voyage("CF13", hour(100))
    orders = List.filled_by(6, i => add_order("ABCU000000{i}", hour(-3)))
    _ = upload(container("ABCU0000000"), hourly(-3, 0, 0))
    _ = upload(container("ABCU0000001"), hourly(-3, 0, 5))
    _ = upload(container("ABCU0000002"), hourly(-3, -2, 0))
    _ = planner().patch(orders[3], `{"voyage":"CF13"}`)
    _ = planner().patch(orders[4], `{"voyage":"CF13"}`)
    _ = set_time(orders[4], "connection_leaves_at", hour(99))
    _ = set_time(orders[5], "unloaded_at", hour(-1))

    expect listed("") == "01234" and listed("status=unloaded") == "5"
    expect listed("outlook=will_miss") == "14"
    expect listed("outlook=will_miss&outlook=unconfirmed") == "124"
    expect listed("outlook=will_miss&voyage=CF12") == "1"
    expect listed("container=ABCU0000003") == "3"
    expect listed("container=ABCU0000003&voyage=CF12") == ""
    expect planner().get("/orders?outlook=late").status() == 400
  })
}

test "planners can list the containers that have alerts, a page at a time" {
  with_voyage(() => {
    _ = put_voyage("CF13", hour(100))
    temperatures: List<treatment.Celsius> = [-6, 0, 8, 8, -6, 8]
    for i, celsius in temperatures {
      number = "ABCU000000{i}"
      shipment = Shipment { path: add_order(number, hour(-3)), sender: container(number) }
      _ = upload(shipment.sender, hourly(-3, 0, celsius))
      if i == 2 {
        for seen in shipment.alerts() { _ = shipment.acknowledge(seen) }
      }

      if i == 4 { _ = planner().patch(shipment.path, `{"voyage":"CF13"}`) }
    }

    expect listed("outlook=on_track") == "012345"
    expect listed("alerts=any") == "02345" and listed("alerts=new") == "0345"
    expect listed("alerts=new&voyage=CF13") == "4"
    expect listed("alerts=new&container=ABCU0000002") == ""
    expect planner().get("/orders?alerts=old").status() == 400
  })
}

test "a list goes on from its cursor, even if that order has left it" {
  is_canceled = each(true, false)
  with_server(() => {
    _ = put_voyage("CF12", hour(0))
    orders = List.filled_by(4, i => add_order("ABCU000000{i}", hour(-3)))
    cursor = planner().get("/orders?outlook=will_miss&limit=2").text_at("next")
    expect "/orders/{cursor}" == orders[1]
    _ = if is_canceled {
      planner().delete(orders[1])
    } else {
      set_time(orders[1], "unloaded_at", hour(0))
    }

    expect listed("outlook=will_miss", cursor) == "23"
  })
}

test "a page that runs out of work says where to go on, even if it's empty" {
  var state = State {}
  state.voyages.put("CF12", Voyage { vessel: "Cape Flora", port: "USPHL", arrives_at: hour(5) })
  for number in ["ABCU0000001", "ABCU0000002"] {
    state.orders.put(number, Order { ..sample_order(), container: number })
  }

  _ = logbook.record(edit state.logbook, "ABCU0000001", hourly(0, 4, 0))
  _ = logbook.record(edit state.logbook, "ABCU0000002", hourly(0, 4, 5))
  search = Search { outlook: [:will_miss] }
  first = find_page(state, search, hour(4), 10)
  expect first.orders.is_empty() and first.next == "ABCU0000001"
  second = find_page(state, Search { ..search, after: "ABCU0000001" }, hour(4), 10)
  expect second.orders.map(found => found.id) == ["ABCU0000002"] and second.next is none
}
