// These tests break each rule in `State.rules` on purpose. The routes never do, so nothing else
// would notice if a rule were weakened or removed.
import time
import ./scenes { hour, hourly, sample_order }

const box = "ABCU0000001"

// Makes an edit to a State that has a voyage, an order and some readings, and names the rule that
// it breaks.
fn broken_rule(user_id: Str, role: Int, make_edit: fn(edit State)) -> Text? {
  var before = State {}
  before.voyages.put("CF12", Voyage { vessel: "Cape Flora", port: "USPHL", arrives_at: hour(9) })
  before.orders.put("first", sample_order())
  _ = logbook.record(edit before.logbook, box, hourly(0, 1, 5))

  var after = copy before, tx = saved_state.fake_tx(user_id, hour(9), role: role)
  make_edit(edit after)
  saved_state.run_rules(before, after, edit tx)
  tx.broken_rule.map(rule => "{rule.text()}")
}

fn by_planner(make_edit: fn(edit State)) -> Text? {
  broken_rule("pat", access.planner_role, make_edit)
}

fn by_container(make_edit: fn(edit State)) -> Text? { broken_rule("container:{box}", 0, make_edit) }

test "only planners change plans" {
  rule = "only planners change plans"
  voyage = Voyage { vessel: "Cape Flora", port: "USPHL", arrives_at: hour(99) }
  expect by_planner(state => state.orders.remove("first")) is none
  expect by_container(state => state.orders.remove("first")) == rule
  expect by_container(state => state.voyages.put("CF12", voyage)) == rule
  expect by_container(state => state.keys.put(box, ContainerKey { hash: "00" })) == rule
  expect by_planner(state => state.acknowledgements.put("first", [])) is none
  expect by_container(state => state.acknowledgements.put("first", [])) == rule
}

test "an order's voyage exists" {
  rule = "an order's voyage exists"
  expect by_planner(state => state.voyages.remove("CF12")) == rule
  expect by_planner(state => state.orders.put("first", Order { ..sample_order(), voyage: "CF13" }))
    == rule
}

test "a container carries one order at a time" {
  expect by_planner(state => state.orders.put("second", sample_order()))
    == "a container carries one order at a time"
}

test "acknowledgements end with what they were about" {
  rule = "acknowledgements end with what they were about"
  moved = Order { ..sample_order(), container: "ABCU0000002" }
  is_canceled = each(true, false)
  expect rule == by_planner(state => {
    state.acknowledgements.put("first", [])
    if is_canceled { state.orders.remove("first") } else { state.orders.put("first", moved) }
  })
}

test "only a container adds to its readings" {
  rule = "only a container adds to its readings"
  more = hourly(2, 2, 0)
  expect by_container(state => { _ = logbook.record(edit state.logbook, box, more) }) is none
  expect by_planner(state => { _ = logbook.record(edit state.logbook, box, more) }) == rule
  expect by_container(state => { _ = logbook.record(edit state.logbook, "ABCU0000002", more) })
    == rule
}

test "a reading is never lost or changed" {
  rule = "a reading is never lost or changed"
  key = (box, time.date(hour(0)))
  expect by_container(state => state.logbook.remove(key)) == rule
  expect by_container(state => state.logbook.put(key, logbook.Day { readings: hourly(0, 1, 0) }))
    == rule
}
