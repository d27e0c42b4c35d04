import tasks
import server/scenarios
import ./scenes { add_order, hour, order_json, planner, put_voyage, set_time, with_server }

with scenarios

const box = "ABCU0000001"

fn with_voyage(scene: fn()) {
  with_server(() => {
    _ = put_voyage("CF12", hour(100))
    scene()
  })
}

test "an order can be entered, corrected and canceled" {
  with_voyage(() => {
    order = add_order(box, hour(-10))
    expect planner().patch(order, `{"terms":{"hours":336}}`).status() == 200
    saved = planner().get(order)
    expect saved.int_at("order.terms.hours") == 336 and saved.text_at("order.cargo") == "oranges"
    expect planner().delete(order).status() == 204
    expect planner().get(order).status() == 404 and planner().delete(order).status() == 404
  })
}

test "neither a new order nor a correction can be unsafe or senseless" {
  with_voyage(() => {
    too_cold = order_json(box, hour(-10)).replace("0.5", "-1.01")
    expect planner().post("/orders", too_cold).status() == 400

    order = add_order(box, hour(-10))
    before = planner().get(order).json_at("order")
    for patch in [
      `{"temperatures":{"treatment_celsius":-1.01}}`,
      `{"temperatures":{"holding_celsius":-1.01}}`,
      `{"temperatures":{"damage_limit_celsius":0.51}}`,
      `{"temperatures":{"treatment_celsius":1.11}}`,
      `{"terms":{"below_celsius":0.5}}`,
      `{"terms":{"probes":[]}}`,
      `{"terms":{"probes":[1,1,3]}}`,
      `{"terms":{"hours":0}}`,
      `{"container":"abcu0000001"}`,
      `{"unloaded_at":"2027-01-01T00:00:00Z"}`,
      `{"transfers":[{"from":"2027-03-02T00:00:00Z","until":"2027-03-02T00:00:00Z"}]}`,
    ] {
      expect planner().patch(order, patch).status() == 400
    }

    expect planner().patch(order, `{"voyage":"CF13"}`).text_at("error") == "unknown_voyage"
    expect set_time(order, "unloaded_at", hour(1)).text_at("error") == "not_unloaded_yet"
    expect planner().get(order).json_at("order") == before
  })
}

// The member of an order that has one transfer, with any JSON for its pre-cooling.
fn precooled_by(amount: Str) -> Text {
  times = `"from":"2027-03-02T00:00:00Z","until":"2027-03-02T03:00:00Z"`
  "\"transfers\":[\{{times},\"precool_by_celsius\":{amount}}]"
}

fn precooled_order(amount: Str) -> Text {
  order_json(box, hour(-10)).replace(`"cargo"`, precooled_by(amount) + `,"cargo"`)
}

test "a transfer may be pre-cooled by 0.01 to 5 degrees" {
  // Like an order's other temperatures, it may be in quotes.
  (amount, shown) = each(("0.01", "0.01"), ("1.2", "1.20"), ("5", "5.00"), (`"1"`, "1.00"))
  with_voyage(() => {
    order = "/orders/{planner().post("/orders", precooled_order(amount)).text_at("id")}"
    expect planner().get(order).json_at("order.transfers.0.precool_by_celsius") == shown

    expect planner().patch(order, "\{{precooled_by("null")}}").status() == 200
    expect planner().get(order).json_at("order.transfers")
      == `[{"from":"2027-03-02T00:00:00.000Z","until":"2027-03-02T03:00:00.000Z"}]`
  })
}

test "any other pre-cooling is refused, and nothing is saved" {
  amount = each("0", "-1", "5.01", "0.555", "0.001", "1e99", "true", `"5.01"`, `"cold"`, "[1]")
  with_voyage(() => {
    expect planner().post("/orders", precooled_order(amount)).status() == 400
    expect planner().get("/orders").json_at("orders") == "[]"

    order = add_order(box, hour(-10))
    before = planner().get(order).json_at("order")
    expect planner().patch(order, "\{{precooled_by(amount)}}").status() == 400
    expect planner().get(order).json_at("order") == before
  })
}

test "a container's orders can't overlap" {
  with_voyage(() => {
    first = add_order(box, hour(-10))
    expect planner().post("/orders", order_json(box, hour(500))).status() == 409
    expect set_time(first, "unloaded_at", hour(-5)).status() == 200
    expect planner().post("/orders", order_json(box, hour(-5))).status() == 409

    second = add_order(box, hour(-4))
    expect set_time(second, "loaded_at", hour(-6)).status() == 409
    expect planner().patch(first, `{"unloaded_at":null}`).status() == 409
  })
}

test "when two planners book one container at once, only one gets it" {
  with_voyage(() => {
    statuses = simulate(only: [], () => {
      tasks.map_index(2, i => planner().post("/orders", order_json(box, hour(i))).status())
    })

    expect statuses.sorted() == [201, 409]
  })
}
