// Helpers for scenes that follow one order in January 2027, through its uploads, reports, alerts
// and instructions.
import format { Flat }
import json { Json }
import time
import server/scenarios { Reply, TestClient, checkpoint, move_clock }
import ./alerts { Alert }
import ./scenes {
  container, enter_order, instruction_for, order_body, planner, put_voyage, settings_in, upload,
  with_server,
}
import ./treatment { Celsius, Probe, Reading }
import ./trouble { Kind, Trouble }

// A time such as "09:30", in UTC.
pub fn at(clock: Str, day: Int = 5) -> Moment {
  time.parse("2027-01-{day.zero_pad(2)}T{clock}:00Z") else panic("it's a time")
}

// The clock runs on, so the server gets the next call a few milliseconds later. A limit's exact
// edge has to be tested without the server.
pub fn set_clock(now: Moment) { move_clock(now - Moment.from_ms(checkpoint().at)) }

pub data Shipment { path: Text, sender: TestClient }

// The order was loaded at 08:00 on 5 January, and `probes` have to be cold for two hours. With only
// probe 1, it's README.md's order without its connection and its transfer. The default probes are
// out of order, so that a report has to sort them.
pub fn with_shipment(probes: [Int] = [2, 1], now: Str = "11:10", scene: fn(Shipment)) {
  with_server(() => {
    set_clock(at(now))
    _ = put_voyage("CF12", at("06:00", day: 20))
    path = enter_order(order_body("ABCU1234560", at("08:00"), hours: 2, probes: probes))
    scene(Shipment { path, sender: container("ABCU1234560") })
  })
}

pub fn Shipment.report(self) -> Reply { planner().get(@path) }

pub fn Shipment.told(self) -> Reply { instruction_for(@sender) }

pub fn Shipment.settings(self) -> Text { settings_in(@told()) }

pub fn Shipment.send(self, probe: Probe, celsius: Celsius, taken_at: Moment) {
  expect upload(@sender, [Reading { at: taken_at, probe, celsius }]).int_at("added") == 1
}

pub fn Shipment.send_both(self, celsius: Celsius, taken_at: Moment) {
  for probe in 1..=2 { @send(probe, celsius, taken_at) }
}

// Once each required probe has sent these, the treatment is complete at 11:00.
pub fn cold_three(probe: Probe = 1) -> List<Reading> {
  ["09:00", "10:00", "11:00"].map(clock => Reading { at: at(clock), probe, celsius: 0.5 })
}

pub fn Shipment.send_cold_three(self, probe: Probe = 1) {
  for reading in cold_three(probe) { @send(probe, reading.celsius, reading.at) }
}

pub fn Shipment.send_cold_six(self) {
  for probe in 1..=2 { @send_cold_three(probe) }
}

// Returns the one alert that these raise.
pub fn Shipment.treat_and_freeze(self) -> Trouble {
  @send_cold_six()
  @send(2, -1.01, at("09:15"))
  @send(2, -6, at("09:30"))
  @send(2, -2, at("09:45"))
  alert(:too_cold, 2, at("09:15"), at("09:45"), -6)
}

pub fn Shipment.alerts(self) -> List<Trouble> {
  json.decode<List<Trouble>>(@report().json_at("alerts"))
}

pub fn Shipment.is_listed(self, query: Str) -> Bool {
  page = planner().get("/orders?{query}")
  page.int_at("orders.size") > 0 and "/orders/{page.text_at("orders.0.id")}" == @path
}

// Whether each of the order's alerts is acknowledged.
pub fn Shipment.acknowledged(self) -> List<Bool> {
  shown = json.decode<List<Alert>>(@report().json_at("alerts"))
  shown.map(each => each.acknowledged is not none)
}

pub fn Shipment.acknowledge(self, seen: Trouble, note: Str = "Told the ship") -> Reply {
  planner().post("{@path}/acknowledgements", acknowledgement_json(seen, note))
}

data Sent is Json { seen: Flat<Trouble>, note: Text }

pub fn acknowledgement_json(seen: Trouble, note: Str) -> Text {
  json.encode(Sent { seen: Flat(seen), note })
}

pub fn alert(
  kind: Kind,
  probe: Probe?,
  since: Moment,
  until: Moment?,
  celsius: Celsius?,
) -> Trouble {
  Trouble { kind, probe, since, until, celsius }
}
