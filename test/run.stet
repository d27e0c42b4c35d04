// Runs the built server on real sockets and files, with the largest batches and the longest
// treatment that it takes: a year of eight probes, at the shortest interval that it asks for.
// Beside that is an order that's been left open for years.
import exec
import json { Json }
import settings
import web

type Celsius = Decimal(2)

data Reading is Json { at: Moment, probe: Int, celsius: Int }
data ExactReading is Json { at: Moment, probe: Int, celsius: Text }
data Batch is Json { readings: List<Reading> }
data Rejection is Json { index: Int, reason: Text }
data Receipt is Json { added: Int, rejected: List<Rejection> }
data Saved is Json { id: Text }
data Issued is Json { key: Text }
data Signoff is Json { by: Text }
data Alert is Json { kind: Text, acknowledged: Signoff? }
data Report is Json { completed_at: Moment?, alerts: List<Alert> }
data Page is Json { orders: List<Report>, unjudged: List<Text> }
data Transfer is Json { from: Moment, until: Moment, precool_by_celsius: Int }
data ListedTransfer is Json { precool_setpoint_celsius: Celsius }
data Instruction is Json { mode: Text, setpoint_celsius: Celsius, transfers: List<ListedTransfer> }

const planner_token = "a-planner-token-for-tests"
const loaded_at = Moment.from_seconds(1_704_067_200)
const batch_size = 10_000
const batch_count = 169
const most_judged = 2_000_000

const voyage = `{"vessel":"Cape Flora","port":"USPHL","arrives_at":"2025-01-05T00:00:00Z"}`

fn order_json(container: Str) -> Text {
  """
    \{"container":"{container}","voyage":"CF12","cargo":"oranges",
    "loaded_at":"2024-01-01T00:00:00Z",
    "terms":\{"below_celsius":1.11,"hours":8760,"max_gap_minutes":5,"probes":[1,2,3,4,5,6,7,8]},
    "temperatures":\{"damage_limit_celsius":-1,"treatment_celsius":0,"holding_celsius":4}}
    """
}

// Starts the server, and waits until it says that it's ready.
fn start() -> exec.Child {
  program = settings.program("PROGRAM") else panic("PROGRAM isn't set")
  options = exec.Start {
    output: :pipe,
    error: :inherit,
    env: [exec.Variable { name: "PLANNER_TOKENS", value: "pat:{planner_token}" }],
    overrides: exec.any_environment(),
  }

  :started(server) = exec.start(program, options) else panic("the server didn't start")
  if Exec.stream(server, :output)?.next() is none { panic("the server didn't start") }
  server
}

fn batch(number: Int) -> Batch {
  first = number * batch_size
  Batch {
    readings: List.filled_by(batch_size, i => {
      Reading { at: loaded_at + 150s * ((first + i) / 8), probe: 1 + (first + i) % 8, celsius: 0 }
    }),
  }
}

// One probe that's always warm, which takes the most memory to judge. It logs 5,000 times a day.
fn warm_batch(number: Int) -> Batch {
  Batch {
    readings: List.filled_by(batch_size, i => {
      at = loaded_at + 17_280ms * (number * batch_size + i)
      Reading { at, probe: 1, celsius: if at == loaded_at { 3 } else { 4 } }
    }),
  }
}

// Nearly 2,000,000 bytes, in which every other temperature is just out of range.
fn check_longest_batch(unit: web.Client) {
  entries = List.filled_by(batch_size, i => {
    celsius = "{99 + i % 2}.{"0".repeat(135)}1"
    ExactReading { at: loaded_at - 1s * (1 + i), probe: 1, celsius }
  })

  body = json.object().put("readings", entries).finish()
  receipt = unit.post_json<Receipt>("/containers/ABCU0000001/readings", body)
  rejected = List.filled_by(batch_size / 2, i => Rejection { index: 2 * i + 1, reason: "invalid" })
  if receipt != (Receipt { added: batch_size / 2, rejected }) { panic("the receipt is wrong") }
}

// The order has the most readings that can be judged, and they're all in one warm run.
fn check_longest_alert(planner: web.Client, id: Str) {
  until = loaded_at + 17_280ms * (most_judged - 1)
  seen = json.object().put("kind", "too_warm").put("probe", 1).put("celsius", 4)
  body = seen.put("since", loaded_at).put("until", until).put("note", "Told the ship").finish()
  report = planner.post_json<Report>("/orders/{id}/acknowledgements", body)
  if report.alerts[0] != (Alert { kind: "too_warm", acknowledged: Signoff { by: "pat" } }) {
    panic("it isn't acknowledged")
  }

  page = planner.get_json<Page>("/orders?alerts=new&container=ABCU0000002")
  if page.orders != [report] { panic("its lost probes aren't listed") }
}

// Under new terms, the same order's first reading is cold, and all the rest are hot.
fn check_longest_overheating(planner: web.Client, id: Str) {
  patch = `{"terms":{"below_celsius":4},"temperatures":{"holding_celsius":1}}`
  _ = planner.request("/orders/{id}", web.Request { method: "PATCH", body: :json(patch) })

  (since, until) = (loaded_at + 17_280ms, loaded_at + 17_280ms * (most_judged - 1))
  seen = json.object().put("kind", "overheated").put("probe", 1).put("celsius", 4)
  body = seen.put("since", since).put("until", until).put("note", "Told the buyer").finish()
  report = planner.post_json<Report>("/orders/{id}/acknowledgements", body)
  if report.alerts != [Alert { kind: "overheated", acknowledged: Signoff { by: "pat" } }] {
    panic("its heat isn't acknowledged")
  }
}

// The treated order gets the most transfers that it may have, and all are being pre-cooled.
fn check_most_precoolings(planner: web.Client, id: Str) {
  soon = Clock.now() + 1h
  transfers = List.filled_by(100, i => {
    Transfer { from: soon + 1m * i, until: soon + 3h, precool_by_celsius: 1 + i % 4 }
  })

  body = json.object().put("transfers", transfers).finish()
  _ = planner.request("/orders/{id}", web.Request { method: "PATCH", body: :json(body) })
  told = planner.get_json<Instruction>("/containers/ABCU0000001/instruction")
  expected =
    List.filled_by(100, i => ListedTransfer { precool_setpoint_celsius: Celsius(3 - i % 4) })
  if told != (Instruction { mode: "holding", setpoint_celsius: 0, transfers: expected }) {
    panic("it isn't pre-cooled")
  }
}

// Enters an order for the container, and returns its id and a client with the container's key.
fn book(url: Url, planner: web.Client, container: Str) -> (Text, web.Client) {
  id = planner.post_json<Saved>("/orders", order_json(container)).id
  key = planner.post_json<Issued>("/containers/{container}/key", "\{}").key
  (id, web.Client { site: web.site(url), auth: web.bearer_from_secret(copy key, url) })
}

fn upload_warm_batches(unit: web.Client, from: Int, until: Int) {
  for number in from..until {
    _ = unit.post_json<Receipt>("/containers/ABCU0000002/readings", json.encode(warm_batch(number)))
  }
}

// An order with too many readings is named, and holds up neither the list nor its container.
fn check_forgotten_order(planner: web.Client, unit: web.Client, id: Str, treated: Report) {
  page = planner.get_json<Page>("/orders?outlook=on_track")
  if page.orders != [treated] { panic("the other order isn't listed") }
  if page.unjudged != [id] { panic("it's left out in silence") }

  instruction = unit.get_json<Instruction>("/containers/ABCU0000002/instruction")
  if instruction.mode != "treatment" { panic("it isn't told to treat") }
}

// Closed after 400 days, it has exactly the most readings that can be judged.
fn check_closing(planner: web.Client, id: Str) {
  closing = json.object().put("unloaded_at", loaded_at + 24h * 400 - 1s).finish()
  _ = planner.request("/orders/{id}", web.Request { method: "PATCH", body: :json(closing) })
  if planner.get_json<Report>("/orders/{id}").completed_at is not none { panic("it has passed") }
}

fn main() {
  url = settings.url("URL") else panic("URL isn't set")
  var server = start()
  planner = web.Client { site: web.site(url), auth: web.bearer_from_secret(planner_token, url) }
  _ = planner.request("/voyages/CF12", web.Request { method: "PUT", body: :json(voyage) })

  (id, unit) = book(url, planner, "ABCU0000001")
  for number in reverse 0..batch_count {
    receipt =
      unit.post_json<Receipt>("/containers/ABCU0000001/readings", json.encode(batch(number)))
    if receipt.added != batch_size { panic("a batch wasn't all added") }
  }

  check_longest_batch(unit)

  // The readings are really on the disk.
  _ = exec.stop(server, :kill, 0s)
  server = start()
  report = planner.get_json<Report>("/orders/{id}")
  if report.completed_at != loaded_at + 8_760h { panic("the completion is wrong") }
  if planner.get_json<Page>("/orders?outlook=on_track").orders != [report] {
    panic("it isn't listed")
  }

  instruction = unit.get_json<Instruction>("/containers/ABCU0000001/instruction")
  if instruction.mode != "holding" { panic("it isn't told to hold") }

  check_most_precoolings(planner, id)

  // The second order reaches the most readings that can be judged, and then goes far past that.
  (forgotten_id, warm_unit) = book(url, planner, "ABCU0000002")
  upload_warm_batches(warm_unit, 0, most_judged / batch_size)
  check_longest_alert(planner, forgotten_id)
  upload_warm_batches(warm_unit, most_judged / batch_size, 300)
  check_forgotten_order(planner, warm_unit, forgotten_id, report)
  check_closing(planner, forgotten_id)
  check_longest_overheating(planner, forgotten_id)

  if exec.stop(server, :term, 10s) is not :exited(0) { panic("the server didn't stop cleanly") }
}
