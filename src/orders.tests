import tasks
import server/scenarios
import ./scenes {
  add_order, enter_order, hour, order_body, planner, post_order, set_time, with_voyage,
}

with scenarios

const box = "ABCU0000001"

test "an order can be entered, corrected and canceled" {
  with_voyage(() => {
    order = add_order(box, hour(-10))
    expect planner().patch(order, `{"terms":{"hours":336}}`).status() == 200
    saved = planner().get(order)
    expect saved.int_at("order.terms.hours") == 336 and saved.text_at("order.cargo") == "oranges"
    expect planner().delete(order).status() == 204
    expect planner().get(order).status() == 404 and planner().delete(order).status() == 404
  })
}

test "neither a new order nor a correction can be unsafe or senseless" {
  with_voyage(() => {
    expect post_order(order_body(box, hour(-10), treatment_celsius: -1.01)).status() == 400

    order = add_order(box, hour(-10))
    before = planner().get(order).json_at("order")
    for patch in [
      `{"temperatures":{"treatment_celsius":-1.01}}`,
      `{"temperatures":{"holding_celsius":-1.01}}`,
      `{"temperatures":{"damage_limit_celsius":0.51}}`,
      `{"temperatures":{"treatment_celsius":1.11}}`,
      `{"terms":{"below_celsius":0.5}}`,
      `{"terms":{"probes":[]}}`,
      `{"terms":{"probes":[1,1,3]}}`,
      `{"terms":{"hours":0}}`,
      `{"container":"abcu0000001"}`,
      `{"unloaded_at":"2027-01-01T00:00:00Z"}`,
      `{"transfers":[{"from":"2027-03-02T00:00:00Z","until":"2027-03-02T00:00:00Z"}]}`,
    ] {
      expect planner().patch(order, patch).status() == 400
    }

    expect planner().patch(order, `{"voyage":"CF13"}`).text_at("error") == "unknown_voyage"
    expect set_time(order, "unloaded_at", hour(1)).text_at("error") == "not_unloaded_yet"
    expect planner().get(order).json_at("order") == before
  })
}

// Adds one transfer to an order or a patch, with any JSON for its pre-cooling.
fn precooled(take body: json.Writer, amount: Str) -> json.Writer {
  times = json.object().put("from", "2027-03-02T00:00:00Z").put("until", "2027-03-02T03:00:00Z")
  body.raw_list("transfers", [times.raw("precool_by_celsius", amount).finish()])
}

test "a transfer may be pre-cooled by 0.01 to 5 degrees" {
  // Like an order's other temperatures, it may be in quotes.
  (amount, shown) = each(("0.01", "0.01"), ("1.2", "1.20"), ("5", "5.00"), (`"1"`, "1.00"))
  with_voyage(() => {
    order = enter_order(precooled(order_body(box, hour(-10)), amount))
    expect planner().get(order).json_at("order.transfers.0.precool_by_celsius") == shown

    expect planner().patch(order, precooled(json.object(), "null").finish()).status() == 200
    expect planner().get(order).json_at("order.transfers")
      == `[{"from":"2027-03-02T00:00:00.000Z","until":"2027-03-02T03:00:00.000Z"}]`
  })
}

test "any other pre-cooling is refused, and nothing is saved" {
  amount = each("0", "-1", "5.01", "0.555", "0.001", "1e99", "true", `"5.01"`, `"cold"`, "[1]")
  with_voyage(() => {
    expect post_order(precooled(order_body(box, hour(-10)), amount)).status() == 400
    expect planner().get("/orders").json_at("orders") == "[]"

    order = add_order(box, hour(-10))
    before = planner().get(order).json_at("order")
    expect planner().patch(order, precooled(json.object(), amount).finish()).status() == 400
    expect planner().get(order).json_at("order") == before
  })
}

test "a container's orders can't overlap" {
  with_voyage(() => {
    first = add_order(box, hour(-10))
    expect post_order(order_body(box, hour(500))).status() == 409
    expect set_time(first, "unloaded_at", hour(-5)).status() == 200
    expect post_order(order_body(box, hour(-5))).status() == 409

    second = add_order(box, hour(-4))
    expect set_time(second, "loaded_at", hour(-6)).status() == 409
    expect planner().patch(first, `{"unloaded_at":null}`).status() == 409
  })
}

test "when two planners book one container at once, only one gets it" {
  with_voyage(() => {
    statuses = simulate(only: [], () => {
      tasks.map_index(2, i => post_order(order_body(box, hour(i))).status())
    })

    expect statuses.sorted() == [201, 409]
  })
}
