// Helpers for tests that run the real server on a simulated network, disk and clock.
import json
import server/scenarios { Reply, TestClient, as_user }
import ./main
import ./plan { Order }
import ./treatment { Celsius, Reading }

const planner_token = "a-planner-token-for-tests"
const other_planner_token = "another-planner-token-for-tests"

pub fn with_server(scene: fn()) {
  scenarios.run(
    main.main,
    settings: ["PLANNER_TOKENS=pat:{planner_token},sam:{other_planner_token}"],
    scene,
  )
}

pub fn planner() -> TestClient {
  as_user("pat").with_header("authorization", "Bearer {planner_token}")
}

pub fn other_planner() -> TestClient {
  as_user("sam").with_header("authorization", "Bearer {other_planner_token}")
}

// A time so many hours after 2027-03-01T09:00:00Z, which is just before a scene begins.
pub fn hour(count: Int) -> Moment { Moment.from_seconds(1_803_891_600) + 1h * count }

pub fn put_voyage(id: Str, arrives_at: Moment) -> Reply {
  voyage = json.object().put("vessel", "Cape Flora").put("port", "USPHL")
  planner().put("/voyages/{id}", voyage.put("arrives_at", arrives_at).finish())
}

// Probes 1 and 2 have to stay below 1.11 °C for four hours. The order is on voyage CF12.
pub fn order_json(container: Str, loaded_at: Moment) -> Text {
  terms = `"terms":{"below_celsius":1.11,"hours":4,"max_gap_minutes":60,"probes":[1,2]}`
  temperatures =
    `"temperatures":{"damage_limit_celsius":-1,"treatment_celsius":0.5,"holding_celsius":4}`
  cargo = "\"container\":\"{container}\",\"voyage\":\"CF12\",\"cargo\":\"oranges\""
  "\{{cargo},{terms},{temperatures},\"loaded_at\":\"{loaded_at}\"}"
}

pub fn sample_order() -> Order { json.decode<Order>(order_json("ABCU0000001", hour(0))) }

// Returns the new order's path.
pub fn add_order(container: Str, loaded_at: Moment) -> Text {
  reply = planner().post("/orders", order_json(container, loaded_at))
  expect reply.status() == 201
  "/orders/{reply.text_at("id")}"
}

pub fn set_time(order: Str, field: Str, time: Moment) -> Reply {
  planner().patch(order, json.object().put(field, time).finish())
}

// Issues the container a key, and returns a client that uses it.
pub fn container(number: Str) -> TestClient {
  as_user(number).with_login(planner().post("/containers/{number}/key", ""), token_at: "key")
}

// A reading from probes 1 and 2 at each hour from `first` to `last`.
pub fn hourly(first: Int, last: Int, celsius: Celsius) -> List<Reading> {
  var readings = List<Reading>()
  for count in first..=last {
    for probe in 1..=2 { readings.push(Reading { at: hour(count), probe, celsius }) }
  }

  readings
}

pub fn upload(sender: TestClient, readings: List<Reading>) -> Reply {
  sender.post(
    "/containers/{sender.name}/readings",
    json.object().put("readings", readings).finish(),
  )
}

// An entry of a batch, with any JSON for its temperature.
pub fn entry_json(at: Moment, probe: Int, celsius: Str) -> Text {
  "\{\"at\":\"{at}\",\"probe\":{probe},\"celsius\":{celsius}}"
}

pub fn upload_entries(sender: TestClient, entries: [Text]) -> Reply {
  sender.post("/containers/{sender.name}/readings", "\{\"readings\":[{entries.join(",")}]}")
}
