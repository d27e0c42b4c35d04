// Uploads for an order that needs probe 1 to be cold for two hours.
import json
import server/scenarios { Reply, send_sigterm, start }
import ./scenes { entry_json, fill_day, planner, upload_entries }
import ./shipments { Shipment, at, cold_three, with_shipment }

with scenarios

const box = "ABCU1234560"

fn entry(clock: Str, celsius: Str, probe: Int = 1) -> Text { entry_json(at(clock), probe, celsius) }

fn Shipment.send_entries(self, entries: [Text]) -> Reply { upload_entries(@sender, entries) }

fn cold_entries() -> List<Text> { cold_three().map(reading => json.encode(reading)) }

fn expect_receipt(reply: Reply, received: Int, added: Int, reasons: [(Int, Reason)] = []) {
  rejected = reasons.map(((index, reason)) => Rejection { index, reason })
  expect reply.status() == 200
  expect json.decode_strict<Receipt>(reply.body) == Receipt { received, added, rejected }
}

fn expect_complete(shipment: Shipment) {
  report = shipment.report()
  expect report.text_at("phase") == "complete" and report.text_at("completed_at") == "{at("11:00")}"
}

fn expect_restarted(shipment: Shipment) {
  report = shipment.report()
  expect report.text_at("phase") == "running" and report.text_at("last_break.cause") == "warm"
  expect report.text_at("stretch.from") == "{at("10:00")}"
  expect report.text_at("stretch.until") == "{at("11:00")}"
  expect report.text_at("earliest_completion") == "{at("12:00")}"
  expect shipment.settings() == "treatment at 0.50"
}

// The temperatures that the day shows, in order of time.
fn shown() -> Text {
  day = planner().get("/containers/{box}/readings/2027-01-05").json_at("readings")
  json.decode<List<Reading>>(day).map(reading => reading.celsius.text()).join(" ")
}

test "a warm reading beside an error code restarts the treatment" {
  with_shipment(probes: [1], shipment => {
    expect shipment.send_entries(cold_entries()).body == `{"received":3,"added":3,"rejected":[]}`
    expect_complete(shipment)

    late = [entry("09:30", "3.0"), entry("09:30", "-999", probe: 4)]
    expect shipment.send_entries(late).body
      == `{"received":2,"added":1,"rejected":[{"index":1,"reason":"invalid"}]}`
    expect_restarted(shipment)

    send_sigterm()
    start([])
    expect_restarted(shipment)
    expect_receipt(shipment.send_entries(late), 2, 0, [(1, :invalid)])
  })
}

test "the same entries restart it when they're sent one at a time, last first" {
  with_shipment(probes: [1], shipment => {
    expect_receipt(shipment.send_entries([entry("09:30", "-999", 4)]), 1, 0, [(0, :invalid)])
    for sent in [entry("09:30", "3.0")] + cold_entries().reversed() {
      expect_receipt(shipment.send_entries([sent]), 1, 1)
    }

    expect_restarted(shipment)
  })
}

test "rounding leaves a reading on its side of the agreed temperature" {
  (sent, rounded, is_cold) = each(("1.1099", "1.10", true), ("1.1101", "1.11", false))
  with_shipment(probes: [1], shipment => {
    expect_receipt(shipment.send_entries(cold_entries() + [entry("09:30", sent)]), 4, 4)
    expect shown() == "0.50 {rounded} 0.50 0.50"
    if is_cold { expect_complete(shipment) } else { expect_restarted(shipment) }
  })
}

test "readings are stored rounded, so two may be one" {
  with_shipment(probes: [1], shipment => {
    sent = [
      entry("09:00", "-0.555", 2),
      entry("09:01", "0.30000000000000004", 2),
      entry("09:02", "1.15", 2),
      entry("09:03", `"3.125"`, 2),
    ]

    expect_receipt(shipment.send_entries(sent), 4, 4)
    expect shown() == "-0.56 0.30 1.15 3.12"
    expect_receipt(shipment.send_entries([entry("10:00", "0.501"), entry("10:00", "0.509")]), 2, 1)
  })
}

test "a warm reading with an alarm field counts" {
  with_shipment(probes: [1], shipment => {
    alarm = `{"at": "2027-01-05T09:30:00Z", "probe": 1, "celsius": 3, "alarm": true}`
    expect_receipt(shipment.send_entries(cold_entries() + [alarm]), 4, 4)
    expect_restarted(shipment)
  })
}

test "a warm reading whose probe is in quotes restarts the treatment" {
  with_shipment(probes: [1], shipment => {
    _ = shipment.send_entries(cold_entries())
    sent = [`"1"`, `"9"`, `"01"`, `" 1"`, `"one"`].map(probe => {
      `{"at":"2027-01-05T10:15:00Z","probe":PROBE,"celsius":3}`.replace("PROBE", probe)
    })

    last_four = List.filled_by(4, index => (1 + index, Reason.invalid))
    expect_receipt(shipment.send_entries(sent), 5, 1, last_four)
    report = shipment.report()
    expect report.text_at("phase") == "waiting"
    expect report.text_at("earliest_completion") == "{at("13:00")}"
    expect shipment.settings() == "treatment at 0.50"

    expect_receipt(shipment.send_entries([entry("10:15", "3")]), 1, 0)
  })
}

test "an error code isn't warm" {
  with_shipment(probes: [1], shipment => {
    sent = cold_entries() + [entry("09:30", "null"), entry("10:30", "999")]
    expect_receipt(shipment.send_entries(sent), 5, 3, [(3, :invalid), (4, :invalid)])
    expect_complete(shipment)
  })
}

test "a rejected entry doesn't fill a gap" {
  with_shipment(probes: [1], shipment => {
    sent = [entry("09:00", "0.5"), entry("10:00", "null"), entry("11:00", "0.5")]
    expect_receipt(shipment.send_entries(sent), 3, 2, [(1, :invalid)])
    report = shipment.report()
    expect report.text_at("phase") == "waiting" and report.text_at("last_break.cause") == "gap"
    expect report.text_at("earliest_completion") == "{at("13:00")}"
  })
}

test "an entry is rejected for the first reason that applies" {
  with_shipment(probes: [1], shipment => {
    sent: List<Text> = [
      "5",
      entry("09:00", "0.5", probe: 9),
      `{"at":"x","probe":1,"celsius":0.5}`,
      `{"at":"2027-01-05T09:00:00Z","probe":1}`,
      entry("09:00", "100.001"),
      entry("11:15", "0.5"),
      entry("11:16", "0.5"),
      entry("11:16", `"ERR"`),
    ]

    first_five = List.filled_by(5, index => (index, Reason.invalid))
    expect_receipt(shipment.send_entries(sent), 8, 1, first_five + [(6, :future), (7, :invalid)])
  })
}

test "an overfull day rejects neither a repeat nor another day's readings" {
  with_shipment(probes: [1], shipment => {
    midnight = at("00:00") - 24h
    fill_day(shipment.sender, midnight, 100_001, probe: 1)

    sent = [entry_json(midnight, 1, "3"), entry_json(midnight, 1, "0")] + cold_entries()
    expect_receipt(shipment.send_entries(sent), 5, 3, [(0, :day_full)])
    expect_complete(shipment)
    expect_receipt(shipment.send_entries(sent + sent), 10, 0, [(0, :day_full), (5, :day_full)])
  })
}

test "a body that isn't a batch, or is too large, is refused whole" {
  with_shipment(probes: [1], shipment => {
    for body in [`{`, `{}`, `{"readings": 5}`] {
      expect shipment.sender.post("/containers/{box}/readings", body).status() == 400
    }

    for broken in [entry("09:30", "NaN"), `{"at":}`, `{"a":[1}]`] {
      expect shipment.send_entries(cold_entries() + [broken]).status() == 400
    }

    many = List.filled_by(10_001, i => entry_json(at("08:00") + 1s * i, 1, "0.5"))
    expect shipment.send_entries(many).status() == 400
    expect shipment.send_entries([entry("09:00", "0.5") + " ".repeat(2_000_000)]).status() == 413
    expect shown() == ""
  })
}

test "a body that isn't UTF-8 is refused whole, and counts once it's sent again" {
  with_shipment(probes: [1], now: "18:10", shipment => {
    shipment.send_cold_three()
    (before, after) =
      (`{"readings":[{"at":"2027-01-05T10:15:00Z","probe":1,"celsius":9,"unit":"`, `C"}]}`)
    path = "/containers/{box}/readings"
    latin_1_degree: List<u8> = [0xB0]
    refused = shipment.sender.call_with_bytes("POST", path, concat([before, latin_1_degree, after]))
    expect refused.status() == 400
    expect_complete(shipment)

    expect_receipt(shipment.sender.call_with_bytes("POST", path, "{before}°{after}"), 1, 1)
    expect shipment.report().text_at("phase") == "waiting"
    expect shipment.report().text_at("earliest_completion") == "{at("13:00")}"
  })
}

// Taking one list of the two would drop the other in silence.
test "a body has one list of readings, and nothing else" {
  with_shipment(probes: [1], shipment => {
    path = "/containers/{box}/readings"
    expect shipment.sender.post(path, `{"readings":[],"readings":[]}`).status() == 400

    refused = shipment.sender.post(path, `{"readings":[],"more":[]}`)
    expect refused.status() == 400
    expect refused.text_at("error") == "unknown_name" and refused.text_at("field") == "more"
  })
}
