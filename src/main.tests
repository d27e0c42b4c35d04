// Compares the whole server with a plain model. This covers what lies around the proofs: reading a
// request, saving and loading rows, and writing the reply. All times are whole hours, as `hour`
// counts them, and the scene stays just after hour 0. Hour -9 is midnight.
import json
import server/scenarios { TestClient, power_loss, start }
import ./scenes {
  container, hour, hourly, order_body, planner, post_order, put_voyage, set_time, upload,
  with_server,
}

with scenarios

const numbers: [Str; 3] = ["ABCU0000001", "ABCU0000002", "ABCU0000003"]
const treatment_hours = 4

type Unit = Int where 0 <= it < 3
type PastHour = Int where -12 <= it <= 0
type Deadline = Int where -4 <= it <= 5
type Span = Int where 0 <= it <= 5

type Action =
  | log_cold(Unit, PastHour, Span)
  | log_warm(Unit, PastHour)
  | load(Unit, PastHour)
  | unload(Unit, PastHour)
  | cancel(Unit)
  | connect(Unit, Deadline)
  | reschedule(Deadline)
  | lose_power

type Actions = List<Action> where it.size <= 20

data Entry { unit: Unit, at: Int, is_warm: Bool }
data Cargo { id: Text, unit: Unit, loaded: Int, unloaded: Int? = none, leaves: Int? = none }
data Model { arrives: Int, entries: List<Entry> = [], cargoes: List<Cargo> = [] }
data Verdict { is_complete: Bool, port: Text, connection: Text? }

fn Model.verdict(self, cargo: Cargo) -> Verdict {
  own = @entries.filter(
    entry => entry.unit == cargo.unit and cargo.loaded <= entry.at <= (cargo.unloaded else 0)
  )
  heard = own.map(entry => entry.at).max() else cargo.loaded

  // Count the hours in a row that were cold at both ends. Those not heard of yet may have been.
  var done = cargo.loaded, cold_hours = 0
  while cold_hours < treatment_hours {
    cold_hours = if done >= heard or (is_cold(own, done) and is_cold(own, done + 1)) {
      cold_hours + 1
    } else {
      0
    }

    done += 1
  }

  // A stretch starts just after a warm last reading, so it's too late for that whole hour.
  if own.any(entry => entry.is_warm and entry.at == done - treatment_hours) { done += 1 }

  is_complete = done <= heard
  is_under_way = heard == 0 and done < treatment_hours
  outlooks = [@arrives, cargo.leaves else @arrives].map(deadline => {
    if deadline < @arrives or done > min(deadline, cargo.unloaded else deadline) {
      return "will_miss"
    }

    can_start_over = treatment_hours < deadline
    if is_complete or (cargo.unloaded is none and (is_under_way or can_start_over)) {
      "on_track"
    } else {
      "unconfirmed"
    }
  })

  Verdict {
    is_complete,
    port: outlooks[0],
    connection: if cargo.leaves is none { none } else { outlooks[1] },
  }
}

fn is_cold(entries: [Entry], at: Int) -> Bool {
  then = entries.filter(entry => entry.at == at)
  not then.is_empty() and then.all(entry => not entry.is_warm)
}

fn Model.aboard(self, unit: Unit) -> edit Cargo? {
  @cargoes.first_where(cargo => cargo.unit == unit and cargo.unloaded is none)
}

// Takes the action on the server and in the model.
fn Model.act(edit self, senders: [TestClient], action: Action) {
  match action {
    :log_cold(unit, last, span) => {
      expect upload(senders[unit], hourly(last - span, last, 0).reversed()).status() == 200
      for at in last - span..=last { @entries.push(Entry { unit, at, is_warm: false }) }
    }
    :log_warm(unit, at) => {
      expect upload(senders[unit], hourly(at, at, 5)).status() == 200
      @entries.push(Entry { unit, at, is_warm: true })
    }
    :load(unit, loaded) => {
      is_free = @cargoes.all(cargo => cargo.unit != unit or (cargo.unloaded else loaded) < loaded)
      reply = post_order(order_body(numbers[unit], hour(loaded)))
      expect reply.status() == if is_free { 201 } else { 409 }
      if is_free {
        @cargoes.push(Cargo { id: reply.text_at("id"), unit, loaded })
      }
    }
    :unload(unit, at) => {
      edit cargo = @aboard(unit) else return
      status = set_time("/orders/{cargo.id}", "unloaded_at", hour(at)).status()
      expect status == if at >= cargo.loaded { 200 } else { 400 }
      if at >= cargo.loaded { cargo.unloaded = at }
    }
    :cancel(unit) => {
      id: Text = @aboard(unit)?.id else return
      expect planner().delete("/orders/{id}").status() == 204
      @cargoes.retain(cargo => cargo.id != id)
    }
    :connect(unit, leaves) => {
      edit cargo = @aboard(unit) else return
      expect set_time("/orders/{cargo.id}", "connection_leaves_at", hour(leaves)).status() == 200
      cargo.leaves = leaves
    }
    :reschedule(arrives) => {
      expect put_voyage("CF12", hour(arrives)).status() == 200
      @arrives = arrives
    }
    :lose_power => {
      power_loss()
      start([])
    }
  }
}

data Report is json.Json { id: Text, phase: Text, port: Text, connection: Text? }
data Page is json.Json { orders: List<Report>, next: Text? }

fn Report.verdict(self) -> Verdict {
  Verdict { is_complete: @phase == "complete", port: @port, connection: @connection }
}

fn all_pages(query: Str) -> List<(Text, Verdict)> {
  var found = List<(Text, Verdict)>(), after = ""
  loop {
    page = json.decode<Page>(planner().get("/orders?{query}&after={after}").body)
    found.extend(page.orders.map(report => (report.id, report.verdict())))
    after = page.next else return found
  }
}

fn Model.check_reports(self) {
  for cargo in @cargoes {
    verdict = @verdict(cargo)
    expect json.decode<Report>(planner().get("/orders/{cargo.id}").body).verdict() == verdict
    if cargo.unloaded is none {
      mode = planner().get("/containers/{numbers[cargo.unit]}/instruction").text_at("mode")
      expect mode == if verdict.is_complete { "holding" } else { "treatment" }
    }
  }
}

fn Model.check_lists(self, limit: Int) {
  for status in ["open", "unloaded"] {
    all = @cargoes
      .filter(cargo => (cargo.unloaded is none) == (status == "open"))
      .map(cargo => (cargo.id, @verdict(cargo)))
    for outlook in ["will_miss", "unconfirmed", "on_track"] {
      expect all_pages("status={status}&outlook={outlook}&limit={limit}")
        == all.filter(((_, verdict)) => verdict.port == outlook or verdict.connection == outlook)
    }
  }
}

type PageSize = Int where 1 <= it <= 3

test "reports, lists and instructions agree with a plain model" (
  loadings: [PastHour; 3],
  arrives: Deadline,
  actions: Actions,
  limit: PageSize,
) {
  set_time_limit(120s)
  with_server(() => {
    _ = put_voyage("CF12", hour(arrives))
    senders = numbers.map(number => container(number))
    var model = Model { arrives }
    for unit, loaded in loadings { model.act(senders, :load(unit, loaded)) }
    for action in actions {
      model.act(senders, action)
      model.check_reports()
    }

    model.check_lists(limit)
  })
}
