// Helpers for tests that run the real server on a simulated network, disk and clock.
import json
import server/scenarios { Reply, TestClient, as_user }
import ./main
import ./plan { Order }
import ./treatment { Celsius, Probe, Reading }

const planner_token = "a-planner-token-for-tests"
const other_planner_token = "another-planner-token-for-tests"

pub fn with_server(scene: fn()) {
  scenarios.run(
    main.main,
    settings: ["PLANNER_TOKENS=pat:{planner_token},sam:{other_planner_token}"],
    scene,
  )
}

pub fn planner() -> TestClient {
  as_user("pat").with_header("authorization", "Bearer {planner_token}")
}

pub fn other_planner() -> TestClient {
  as_user("sam").with_header("authorization", "Bearer {other_planner_token}")
}

// A time so many hours after 2027-03-01T09:00:00Z, which is just before a scene begins.
pub fn hour(count: Int) -> Moment { Moment.from_seconds(1_803_891_600) + 1h * count }

pub fn put_voyage(id: Str, arrives_at: Moment) -> Reply {
  voyage = json.object().put("vessel", "Cape Flora").put("port", "USPHL")
  planner().put("/voyages/{id}", voyage.put("arrives_at", arrives_at).finish())
}

// A scene in which voyage CF12 has been entered, and arrives at hour 100.
pub fn with_voyage(scene: fn()) {
  with_server(() => {
    _ = put_voyage("CF12", hour(100))
    scene()
  })
}

// An order on voyage CF12, whose probes have to stay below 1.11 °C. It has none of the optional
// fields, which a caller can `put`. It doesn't use `Order`, so that it checks the fields' names.
pub fn order_body(
  container: Str,
  loaded_at: Moment,
  hours: Int = 4,
  probes: [Int] = [1, 2],
  treatment_celsius: Celsius = 0.5,
) -> json.Writer {
  terms = json.object()
    .raw("below_celsius", "1.11")
    .put("hours", hours)
    .put("max_gap_minutes", 60)
    .ints("probes", probes)
  temperatures = json.object()
    .put("damage_limit_celsius", -1)
    .put("treatment_celsius", treatment_celsius)
    .put("holding_celsius", 4)

  json.object()
    .put("container", container)
    .put("voyage", "CF12")
    .put("cargo", "oranges")
    .object("terms", terms)
    .object("temperatures", temperatures)
    .put("loaded_at", loaded_at)
}

pub fn sample_order() -> Order {
  json.decode<Order>(order_body("ABCU0000001", hour(0)).finish())
}

pub fn post_order(take body: json.Writer) -> Reply { planner().post("/orders", body.finish()) }

// Returns the new order's path.
pub fn enter_order(take body: json.Writer) -> Text {
  reply = post_order(body)
  expect reply.status() == 201
  "/orders/{reply.text_at("id")}"
}

pub fn add_order(container: Str, loaded_at: Moment) -> Text {
  enter_order(order_body(container, loaded_at))
}

pub fn set_time(order: Str, field: Str, time: Moment) -> Reply {
  planner().patch(order, json.object().put(field, time).finish())
}

// Issues the container a key, and returns a client that uses it.
pub fn container(number: Str) -> TestClient {
  as_user(number).with_login(planner().post("/containers/{number}/key", ""), token_at: "key")
}

pub fn instruction_for(sender: TestClient) -> Reply {
  sender.get("/containers/{sender.name}/instruction")
}

// An instruction's mode and setpoint, as in "holding at 4.00".
pub fn settings_in(instruction: Reply) -> Text {
  "{instruction.text_at("mode")} at {instruction.json_at("setpoint_celsius")}"
}

// A reading from probes 1 and 2 at each hour from `first` to `last`.
pub fn hourly(first: Int, last: Int, celsius: Celsius) -> List<Reading> {
  var readings = List<Reading>()
  for count in first..=last {
    for probe in 1..=2 { readings.push(Reading { at: hour(count), probe, celsius }) }
  }

  readings
}

pub fn upload(sender: TestClient, readings: List<Reading>) -> Reply {
  sender.post(
    "/containers/{sender.name}/readings",
    json.object().put("readings", readings).finish(),
  )
}

// Cold readings that are a millisecond apart, so that 100,000 of them take under two minutes.
pub fn burst(start: Moment, count: Size, probe: Probe = 1) -> List<Reading> {
  List.filled_by(count, i => Reading { at: start + 1ms * i, probe, celsius: 0 })
}

// Uploads a burst in the largest batches that are allowed, and expects all of it to be new.
pub fn fill_day(sender: TestClient, start: Moment, count: Size, probe: Probe) {
  for batch in burst(start, count, probe).chunks(10_000) {
    receipt = upload(sender, copy batch)
    expect receipt.status() == 200
    expect receipt.body == "\{\"received\":{batch.size},\"added\":{batch.size},\"rejected\":[]}"
  }
}

// An entry of a batch, with any JSON for its temperature.
pub fn entry_json(at: Moment, probe: Int, celsius: Str) -> Text {
  "\{\"at\":\"{at}\",\"probe\":{probe},\"celsius\":{celsius}}"
}

pub fn upload_entries(sender: TestClient, entries: [Text]) -> Reply {
  sender.post("/containers/{sender.name}/readings", "\{\"readings\":[{entries.join(",")}]}")
}

// All of a report but the fields that say whose it is, so that two orders' can be compared.
pub fn report_without_order(order: Str) -> Text {
  var report = json.decode<json.Tree>(planner().get(order).body)
  for field in ["id", "order"] { expect report.remove(field) is not none }
  report.json()
}
