import server/scenarios { wait }
import ./scenes {
  add_order, container, hour, hourly, planner, put_voyage, set_time, upload, with_server,
}

with scenarios

const box = "ABCU0000001"

test "a report follows late readings and a new arrival time" {
  with_server(() => {
    _ = put_voyage("CF12", hour(1))
    (order, sender) = (add_order(box, hour(-6)), container(box))
    _ = upload(sender, hourly(-6, -4, 0) + hourly(-2, 0, 0))
    gapped = planner().get(order)
    expect gapped.text_at("phase") == "running" and gapped.text_at("last_break.cause") == "gap"
    expect gapped.text_at("earliest_completion") == "{hour(2)}"
    expect gapped.text_at("port") == "will_miss" and gapped.json_at("connection") == "null"

    _ = put_voyage("CF12", hour(2))
    _ = set_time(order, "connection_leaves_at", hour(1))
    delayed = planner().get(order)
    expect delayed.text_at("port") == "on_track" and delayed.text_at("connection") == "will_miss"

    _ = upload(sender, hourly(-3, -3, 0))
    mended = planner().get(order)
    expect mended.text_at("phase") == "complete" and mended.text_at("completed_at") == "{hour(-2)}"
    expect mended.text_at("stretch.from") == "{hour(-6)}"
    expect mended.text_at("stretch.until") == "{hour(-2)}"

    _ = upload(sender, [Reading { at: hour(-3) + 30m, probe: 2, celsius: 3 }])
    spoiled = planner().get(order)
    expect spoiled.json_at("completed_at") == "null" and spoiled.int_at("last_break.probe") == 2

    wait(2h)
    expect planner().get(order).text_at("port") == "unconfirmed"
  })
}

test "each of a container's cargoes is judged by its own readings" {
  with_server(() => {
    _ = put_voyage("CF12", hour(100))
    _ = upload(container(box), hourly(-14, -6, 0))
    first = add_order(box, hour(-14))
    _ = set_time(first, "unloaded_at", hour(-11))
    second = add_order(box, hour(-10))
    expect planner().get(first).text_at("phase") == "failed"
    expect planner().get(second).text_at("completed_at") == "{hour(-6)}"
  })
}

type Hour = Int where -14 <= it <= -5
type Batches = List<List<(Hour, Bool)>> where it.size <= 4

test "the same readings give the same report, however they're uploaded" (batches: Batches) {
  with_server(() => {
    _ = put_voyage("CF12", hour(100))
    (one, other) = (container(box), container("ABCU0000002"))
    orders = [add_order(one.name, hour(-14)), add_order(other.name, hour(-14))]

    var all = List<Reading>()
    for batch in batches {
      readings = batch.flat_map(((at, is_warm)) => hourly(at, at + 1, if is_warm { 5 } else { 0 }))
      expect upload(one, readings).status() == 200
      all.extend(readings)
    }

    for batch in (all + all).reversed().chunks(all.size / 2 + 1) {
      expect upload(other, copy batch).status() == 200
    }

    (first, second) = (planner().get(orders[0]), planner().get(orders[1]))
    for field in ["phase", "stretch", "last_break", "completed_at", "earliest_completion", "port"] {
      expect first.json_at(field) == second.json_at(field)
    }
  })
}
