import tasks
import server/scenarios { Reply, TestClient, power_loss, start, wait }
import ./scenes {
  add_order, container, entry_json, fill_day, hour, hourly, instruction_for, planner, put_voyage,
  report_without_order, set_time, upload, upload_entries, with_server, with_voyage,
}

with scenarios

const box = "ABCU0000001"

// The day that a scene starts on. Its first hour is hour(-9).
fn today() -> Reply { planner().get("/containers/{box}/readings/2027-03-01") }

test "readings are filed by day and in order, and a repeat adds nothing" {
  with_server(() => {
    sender = container(box)
    expect upload(sender, hourly(-2, -1, 0).reversed()).int_at("added") == 4
    receipt = upload(sender, hourly(-10, -1, 0) + hourly(-3, -3, 0))
    expect receipt.int_at("received") == 22 and receipt.int_at("added") == 16
    expect today().json_at("readings") == json.encode(hourly(-9, -1, 0))
    expect planner().get("/containers/{box}/readings/2027-02-28").int_at("readings.size") == 2
  })
}

test "a cold reading doesn't replace a warm one" {
  with_server(() => {
    sender = container(box)
    _ = upload(sender, hourly(-1, -1, 9))
    expect upload(sender, hourly(-1, -1, 0)).int_at("added") == 2
    expect today().int_at("readings.size") == 4
  })
}

test "a reading from the future is rejected by itself, and is taken when it's sent in time" {
  with_server(() => {
    sender = container(box)
    expect upload(sender, hourly(0, 1, 0)).json_at("rejected")
      == `[{"index":2,"reason":"future"},{"index":3,"reason":"future"}]`
    expect today().json_at("readings") == json.encode(hourly(0, 0, 0))
    expect upload(sender, [Reading { at: hour(0) + 4m, probe: 1, celsius: 0 }]).int_at("added") == 1

    wait(1h)
    expect upload(sender, hourly(0, 1, 0)).body == `{"received":4,"added":2,"rejected":[]}`
  })
}

test "a warm reading from a fast clock is kept, and counts once its time has come" {
  with_voyage(() => {
    (order, sender) = (add_order(box, hour(-3)), container(box))
    ahead = Reading { at: hour(0) + 5m, probe: 1, celsius: 9 }
    expect upload(sender, [Reading { ..ahead, at: hour(0) + 6m }]).text_at("rejected.0.reason")
      == "future"
    expect upload(sender, hourly(-3, 0, 0) + [ahead]).int_at("added") == 9
    expect today().json_at("readings") == json.encode(hourly(-3, 0, 0) + [ahead])
    expect planner().get(order).json_at("last_break") == "null"

    wait(1h)
    _ = upload(sender, hourly(1, 1, 0))
    report = planner().get(order)
    expect report.text_at("phase") == "waiting" and report.text_at("last_break.cause") == "warm"
  })
}

test "a container that logs each minute gets one verdict, whenever its warm readings arrive" {
  is_warm_last = each(true, false)
  with_voyage(() => {
    (order, sender) = (add_order(box, hour(-33)), container(box))
    _ = planner().patch(order, `{"terms":{"hours":20,"probes":[1,2,3,4]}}`)

    // Yesterday, four probes were warm for 40 minutes from 10:10.
    day = List.filled_by(4 * 1_440, i => {
      celsius: treatment.Celsius = if 610 <= i / 4 < 650 { 9 } else { 0 }
      Reading { at: hour(-33) + 1m * (i / 4), probe: 1 + i % 4, celsius }
    })

    arriving = day.sorted_by(reading => (reading.celsius > 0) == is_warm_last)
    statuses = arriving.chunks(200).map(batch => upload(sender, copy batch).status())
    report = planner().get(order)
    expect report.text_at("phase") == "running"
    expect report.text_at("earliest_completion") == "{hour(-3) + 50m}"
    expect instruction_for(sender).text_at("mode") == "treatment"
    expect statuses.all(status => status == 200)
  })
}

test "an overfull day rejects its new readings, and gives no verdict" {
  with_voyage(() => {
    (order, sender) = (add_order(box, hour(-14)), container(box))
    _ = add_order("ABCU0000002", hour(-14))
    _ = upload(sender, hourly(-9, -5, 0))
    fill_day(sender, hour(-33), 100_000, probe: 3)
    expect planner().get(order).text_at("phase") == "complete"

    extra = Reading { at: hour(-12), probe: 1, celsius: 0 }
    expect upload(sender, [extra]).int_at("added") == 1
    expect upload(sender, hourly(-1, -1, 0) + [Reading { ..extra, celsius: 9 }]).body
      == `{"received":3,"added":2,"rejected":[{"index":2,"reason":"day_full"}]}`
    expect today().int_at("readings.size") == 12
    expect upload(sender, [extra]).body == `{"received":1,"added":0,"rejected":[]}`
    expect planner().get("/containers/{box}/readings/2027-02-28").int_at("readings.size") == 100_001

    expect planner().get(order).text_at("error") == "too_many_readings"
    expect instruction_for(sender).text_at("mode") == "treatment"
    page = planner().get("/orders")
    expect page.int_at("orders.size") == 0 and "/orders/{page.text_at("unjudged.0")}" == order
    expect planner().get("/orders?after={page.text_at("next")}").int_at("orders.size") == 1

    _ = set_time(order, "loaded_at", hour(-9))
    expect planner().get(order).text_at("phase") == "complete"
  })
}

test "neither another container nor a planner can upload a container's readings" {
  with_server(() => {
    for sender in [container("ABCU0000002"), planner()] {
      expect sender.post("/containers/{box}/readings", `{"readings":[]}`).status() == 403
    }
  })
}

test "whatever fails, batches that were sent together and acknowledged are all kept" {
  with_server(() => {
    sender = container(box)
    replies = simulate(() => tasks.map_index(3, i => upload(sender, hourly(-i, -i, 0))))
    power_loss()
    start([])

    // A batch is kept whole or not at all, and sending it again fills in whatever was lost.
    for i, reply in replies {
      added = upload(sender, hourly(-i, -i, 0)).int_at("added")
      expect added == 0 or (added == 2 and reply.end is not :status(200))
    }

    expect today().json_at("readings") == json.encode(hourly(-2, 0, 0))
  })
}

test "readings from a clock that was reset are kept, and survive a restart" {
  with_server(() => {
    sender = container(box)
    for at in ["0000-01-01T00:00:00+23:00", "1969-12-31T23:59:59.999999Z"] {
      batch = `{"readings":[{"at":"TIME","probe":1,"celsius":0}]}`.replace("TIME", at)
      expect sender.post("/containers/{box}/readings", batch).int_at("added") == 1
      power_loss()
      start([])
      expect sender.post("/containers/{box}/readings", batch).int_at("added") == 0
    }
  })
}

// Probes 1 to 3 have to be cold for 14 days. The container sends a batch each half hour, which
// `extra` adds to. Returns the report and the container's mode.
fn after_fifteen_days(extra: fn(Moment) -> List<Text>) -> (Reply, Text) {
  _ = put_voyage("CF12", hour(24))
  (order, sender) = (add_order(box, hour(-360)), container(box))
  _ = planner().patch(order, `{"terms":{"hours":336,"probes":[1,2,3]}}`)
  for count in 0..15 * 48 {
    at = hour(-360) + 30m * count
    cold = List.filled_by(3, i => entry_json(at, 1 + i, "0.5"))
    _ = upload_entries(sender, cold + extra(at))
  }

  (planner().get(order), instruction_for(sender).text_at("mode"))
}

test "a spare probe's error code doesn't hide a warm reading in its batch" {
  with_server(() => {
    (report, mode) = after_fifteen_days(at => {
      if at == hour(-144) { [entry_json(at, 2, "3.0"), entry_json(at, 4, "-999")] } else { [] }
    })

    expect report.text_at("phase") == "running" and report.text_at("port") == "will_miss"
    expect mode == "treatment"
  })
}

test "a spare probe's error code in every batch doesn't hold up a treatment" {
  with_server(() => {
    (report, mode) = after_fifteen_days(at => [entry_json(at, 4, "-999")])
    expect report.text_at("phase") == "complete" and mode == "holding"
  })
}

// None of these is a reading. TIME stands for a time in the past.
const bad_entries: List<Text> = [
  `5`,
  `null`,
  `[TIME,1,9]`,
  `{}`,
  `{"at":"x","probe":1,"celsius":9}`,
  `{"at":1803880800,"probe":1,"celsius":9}`,
  `{"at":"2027-03-01T02:00:00","probe":1,"celsius":9}`,
  `{"at":TIME,"probe":0,"celsius":9}`,
  `{"at":TIME,"probe":9,"celsius":9}`,
  `{"at":TIME,"probe":"01","celsius":9}`,
  `{"at":TIME,"probe":null,"celsius":9}`,
  `{"at":TIME,"probe":1}`,
  `{"at":TIME,"probe":1,"celsius":-999}`,
  `{"at":TIME,"probe":1,"celsius":1e999999}`,
  `{"at":TIME,"probe":1,"celsius":null}`,
  `{"at":TIME,"probe":1,"celsius":"NaN"}`,
  `{"at":TIME,"probe":1,"celsius":"\ud83d"}`,
  `{"at":TIME,"probe":1,"celsius":9,"celsius":0}`,
  "[".repeat(200) + "]".repeat(200),
]

type Hour = Int where -9 <= it <= -4
type Probe = Int where 1 <= it <= 2
type BadEntry = Int where 0 <= it < bad_entries.size
type Sent = cold(Hour, Probe) | warm(Hour, Probe) | early(Probe) | bad(BadEntry)
type Batches = List<List<Sent>> where it.size <= 4

fn Sent.entry(self) -> Text {
  match self {
    :cold(at, probe) => entry_json(hour(at), probe, "0")
    :warm(at, probe) => entry_json(hour(at), probe, "9")
    :early(probe) => entry_json(hour(1), probe, "9")
    :bad(which) => bad_entries[which].replace("TIME", "\"{hour(-7)}\"")
  }
}

// Sends the batches, and compares each receipt and what's stored with a plain model.
fn check_uploads(sender: TestClient, batches: [List<Sent>]) {
  var kept = Set<Reading>()
  for entries in batches {
    known = kept.size
    var rejected = List<Text>()
    for index, sent in entries {
      match sent {
        :cold(at, probe) => kept.add(Reading { at: hour(at), probe, celsius: 0 })
        :warm(at, probe) => kept.add(Reading { at: hour(at), probe, celsius: 9 })
        :early(_) => rejected.push("\{\"index\":{index},\"reason\":\"future\"}")
        :bad(_) => rejected.push("\{\"index\":{index},\"reason\":\"invalid\"}")
      }
    }

    receipt = upload_entries(sender, entries.map(sent => sent.entry()))
    expect receipt.status() == 200
    expect receipt.int_at("received") == entries.size
    expect receipt.int_at("added") == kept.size - known
    expect receipt.json_at("rejected") == "[{rejected.join(",")}]"
  }

  stored = planner().get("/containers/{sender.name}/readings/2027-03-01").json_at("readings")
  expect Set.of(json.decode<List<Reading>>(stored)) == kept
}

test "no kind of bad entry keeps a good one out" {
  with_server(() => {
    bad = List.filled_by(bad_entries.size, which => Sent.bad(which))
    check_uploads(container(box), [[Sent.cold(-9, 1)] + bad + [Sent.early(1), Sent.warm(-8, 1)]])
  })
}

test "each entry is stored or named, and the report is the same however they're uploaded" (
  batches: Batches,
) {
  with_voyage(() => {
    (one, other) = (container(box), container("ABCU0000002"))
    orders = [add_order(one.name, hour(-9)), add_order(other.name, hour(-9))]

    // These complete the treatment, so a warm reading that's lost changes the verdict.
    cold = List.filled_by(10, i => Sent.cold(-9 + i / 2, 1 + i % 2))
    all = cold + batches.flat_map(entries => entries)
    check_uploads(one, [cold] + batches)
    check_uploads(other, (all + all).reversed().chunks(all.size / 2 + 1).map(part => copy part))

    expect report_without_order(orders[0]) == report_without_order(orders[1])
  })
}
