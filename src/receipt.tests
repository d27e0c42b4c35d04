// Uploads for README.md's order, which needs probe 1 below 1.11 °C for two hours, with gaps of an
// hour at most. Times are on 5 January 2027, and it's 11:10.
import json
import server/scenarios { Reply, TestClient, move_clock, send_sigterm, start }
import ./scenes {
  add_order, container, entry_json, planner, put_voyage, upload, upload_entries, with_server,
}

with scenarios

const box = "ABCU1234560"

fn at(clock: Str) -> Moment {
  time.parse("2027-01-05T{clock}:00Z") else panic("that's a time")
}

fn with_order(scene: fn(TestClient, Str)) {
  with_server(() => {
    move_clock(at("11:10") - scenes.hour(0))
    _ = put_voyage("CF12", at("06:00") + 24h * 15)
    order = add_order(box, at("08:00"))
    _ = planner().patch(order, `{"terms":{"hours":2,"probes":[1]}}`)
    scene(container(box), order)
  })
}

fn entry(clock: Str, celsius: Str, probe: Int = 1) -> Text { entry_json(at(clock), probe, celsius) }

fn cold_three() -> List<Text> {
  ["09:00", "10:00", "11:00"].map(clock => entry(clock, "0.5"))
}

fn expect_receipt(reply: Reply, received: Int, added: Int, reasons: [(Int, Reason)] = []) {
  rejected = reasons.map(((index, reason)) => Rejection { index, reason })
  expect reply.status() == 200
  expect json.decode_strict<Receipt>(reply.body) == Receipt { received, added, rejected }
}

fn expect_complete(order: Str) {
  report = planner().get(order)
  expect report.text_at("phase") == "complete" and report.text_at("completed_at") == "{at("11:00")}"
}

fn expect_restarted(order: Str) {
  report = planner().get(order)
  expect report.text_at("phase") == "running" and report.text_at("last_break.cause") == "warm"
  expect report.text_at("stretch.from") == "{at("10:00")}"
  expect report.text_at("stretch.until") == "{at("11:00")}"
  expect report.text_at("earliest_completion") == "{at("12:00")}"

  instruction = planner().get("/containers/{box}/instruction")
  expect instruction.text_at("mode") == "treatment"
  expect instruction.json_at("setpoint_celsius") == "0.50"
}

// The temperatures that the day shows, in order of time.
fn shown() -> Text {
  day = planner().get("/containers/{box}/readings/2027-01-05").json_at("readings")
  json.decode<List<Reading>>(day).map(reading => reading.celsius.text()).join(" ")
}

test "a warm reading beside an error code restarts the treatment" {
  with_order((sender, order) => {
    expect upload_entries(sender, cold_three()).body == `{"received":3,"added":3,"rejected":[]}`
    expect_complete(order)

    late = [entry("09:30", "3.0"), entry("09:30", "-999", probe: 4)]
    expect upload_entries(sender, late).body
      == `{"received":2,"added":1,"rejected":[{"index":1,"reason":"invalid"}]}`
    expect_restarted(order)

    send_sigterm()
    start([])
    expect_restarted(order)
    expect_receipt(upload_entries(sender, late), 2, 0, [(1, :invalid)])
  })
}

test "the same entries restart it when they're sent one at a time, last first" {
  with_order((sender, order) => {
    expect_receipt(upload_entries(sender, [entry("09:30", "-999", 4)]), 1, 0, [(0, :invalid)])
    for sent in [entry("09:30", "3.0")] + cold_three().reversed() {
      expect_receipt(upload_entries(sender, [sent]), 1, 1)
    }

    expect_restarted(order)
  })
}

test "rounding leaves a reading on its side of the agreed temperature" {
  (sent, rounded, is_cold) = each(("1.1099", "1.10", true), ("1.1101", "1.11", false))
  with_order((sender, order) => {
    expect_receipt(upload_entries(sender, cold_three() + [entry("09:30", sent)]), 4, 4)
    expect shown() == "0.50 {rounded} 0.50 0.50"
    if is_cold { expect_complete(order) } else { expect_restarted(order) }
  })
}

test "readings are stored rounded, so two may be one" {
  with_order((sender, _) => {
    sent = [
      entry("09:00", "-0.555", 2),
      entry("09:01", "0.30000000000000004", 2),
      entry("09:02", "1.15", 2),
      entry("09:03", `"3.125"`, 2),
    ]

    expect_receipt(upload_entries(sender, sent), 4, 4)
    expect shown() == "-0.56 0.30 1.15 3.12"
    expect_receipt(upload_entries(sender, [entry("10:00", "0.501"), entry("10:00", "0.509")]), 2, 1)
  })
}

test "a warm reading with an alarm field counts" {
  with_order((sender, order) => {
    alarm = `{"at": "2027-01-05T09:30:00Z", "probe": 1, "celsius": 3, "alarm": true}`
    expect_receipt(upload_entries(sender, cold_three() + [alarm]), 4, 4)
    expect_restarted(order)
  })
}

test "a warm reading whose probe is in quotes restarts the treatment" {
  with_order((sender, order) => {
    _ = upload_entries(sender, cold_three())
    sent = [`"1"`, `"9"`, `"01"`, `" 1"`, `"one"`].map(probe => {
      `{"at":"2027-01-05T10:15:00Z","probe":PROBE,"celsius":3}`.replace("PROBE", probe)
    })

    last_four = List.filled_by(4, index => (1 + index, Reason.invalid))
    expect_receipt(upload_entries(sender, sent), 5, 1, last_four)
    report = planner().get(order)
    expect report.text_at("phase") == "waiting"
    expect report.text_at("earliest_completion") == "{at("13:00")}"
    told = sender.get("/containers/{box}/instruction")
    expect told.text_at("mode") == "treatment" and told.json_at("setpoint_celsius") == "0.50"

    expect_receipt(upload_entries(sender, [entry("10:15", "3")]), 1, 0)
  })
}

test "an error code isn't warm" {
  with_order((sender, order) => {
    sent = cold_three() + [entry("09:30", "null"), entry("10:30", "999")]
    expect_receipt(upload_entries(sender, sent), 5, 3, [(3, :invalid), (4, :invalid)])
    expect_complete(order)
  })
}

test "a rejected entry doesn't fill a gap" {
  with_order((sender, order) => {
    sent = [entry("09:00", "0.5"), entry("10:00", "null"), entry("11:00", "0.5")]
    expect_receipt(upload_entries(sender, sent), 3, 2, [(1, :invalid)])
    report = planner().get(order)
    expect report.text_at("phase") == "waiting" and report.text_at("last_break.cause") == "gap"
    expect report.text_at("earliest_completion") == "{at("13:00")}"
  })
}

test "an entry is rejected for the first reason that applies" {
  with_order((sender, _) => {
    sent: List<Text> = [
      "5",
      entry("09:00", "0.5", probe: 9),
      `{"at":"x","probe":1,"celsius":0.5}`,
      `{"at":"2027-01-05T09:00:00Z","probe":1}`,
      entry("09:00", "100.001"),
      entry("11:15", "0.5"),
      entry("11:16", "0.5"),
      entry("11:16", `"ERR"`),
    ]

    first_five = List.filled_by(5, index => (index, Reason.invalid))
    expect_receipt(upload_entries(sender, sent), 8, 1, first_five + [(6, :future), (7, :invalid)])
  })
}

test "an overfull day rejects neither a repeat nor another day's readings" {
  with_order((sender, order) => {
    midnight = at("00:00") - 24h
    full = List.filled_by(100_001, i => Reading { at: midnight + 500ms * i, probe: 1, celsius: 0 })
    for batch in full.chunks(10_000) {
      expect_receipt(upload(sender, copy batch), batch.size, batch.size)
    }

    sent = [entry_json(midnight, 1, "3"), entry_json(midnight, 1, "0")] + cold_three()
    expect_receipt(upload_entries(sender, sent), 5, 3, [(0, :day_full)])
    expect_complete(order)
    expect_receipt(upload_entries(sender, sent + sent), 10, 0, [(0, :day_full), (5, :day_full)])
  })
}

test "a body that isn't a batch, or is too large, is refused whole" {
  with_order((sender, _) => {
    for body in [`{`, `{}`, `{"readings": 5}`] {
      expect sender.post("/containers/{box}/readings", body).status() == 400
    }

    for broken in [entry("09:30", "NaN"), `{"at":}`, `{"a":[1}]`] {
      expect upload_entries(sender, cold_three() + [broken]).status() == 400
    }

    many = List.filled_by(10_001, i => entry_json(at("08:00") + 1s * i, 1, "0.5"))
    expect upload_entries(sender, many).status() == 400
    expect upload_entries(sender, [entry("09:00", "0.5") + " ".repeat(2_000_000)]).status() == 413
    expect shown() == ""
  })
}

// Taking one list of the two would drop the other in silence.
test "a body has one list of readings, and nothing else" {
  with_order((sender, _) => {
    path = "/containers/{box}/readings"
    expect sender.post(path, `{"readings":[],"readings":[]}`).status() == 400

    refused = sender.post(path, `{"readings":[],"more":[]}`)
    expect refused.status() == 400
    expect refused.text_at("error") == "unknown_name" and refused.text_at("field") == "more"
  })
}
