import server/scenarios { power_loss, start }
import ./reports { Report }
import ./scenes { hour, planner, set_time, upload }
import ./shipments { Shipment, at, set_clock, with_shipment }
import ./treatment { Reading }
import ./trouble_model { Sample }

with scenarios

fn frozen() -> Trouble {
  Trouble { kind: :too_cold, probe: 1, since: hour(0), until: hour(2), celsius: -6 }
}

fn silence() -> Trouble { Trouble { kind: :silent, since: hour(0) } }

// The alert for `current`, after `seen` was acknowledged at hour 30.
fn alert_after(seen: Trouble, current: Trouble, now: Moment = hour(99)) -> Alert {
  signoff = Signoff { by: "pat", at: hour(30), note: "Told the ship" }
  for_findings([Finding { trouble: current }], [Acknowledgement { seen, signoff }], now)[0]
}

test "an acknowledgement applies until its trouble has run on for over 24 hours" {
  for until in [hour(1), hour(2), hour(26)] {
    expect alert_after(frozen(), Trouble { ..frozen(), until }).acknowledged is not none
  }

  expect alert_after(frozen(), Trouble { ..frozen(), until: hour(26) + 1us }).acknowledged is none
}

test "an acknowledgement applies to no other trouble" {
  for other in [
    Trouble { ..frozen(), kind: :too_warm },
    Trouble { ..frozen(), probe: 2 },
    Trouble { ..frozen(), since: hour(-1) },
    Trouble { ..frozen(), since: hour(1) },
    Trouble { ..frozen(), celsius: -6.01 },
    Trouble { ..frozen(), celsius: -5.99 },
  ] {
    expect alert_after(frozen(), other).acknowledged is none
  }
}

test "silence stays acknowledged for exactly 24 hours" {
  expect alert_after(silence(), silence(), hour(54)).acknowledged is not none
  expect alert_after(silence(), silence(), hour(54) + 1us).acknowledged is none
}

test "an alert has null for what doesn't apply" {
  expect json.encode(alert_after(frozen(), silence()))
    == `{"kind":"silent","probe":null,"since":"2027-03-01T09:00:00.000Z",`
      + `"until":null,"celsius":null,"acknowledged":null}`
}

type Position = Int where 0 <= it <= 6

type Action =
  | send(List<Sample>)
  | repeat_latest
  | acknowledge(Position)
  | acknowledge_all
  | wait
  | change_setpoint(Bool)
  | unload
  | lose_power

type Actions = List<Action> where it.size <= 15

// `history` has every acknowledgement since they were last dropped, even those that were replaced.
data Model { now: Moment, readings: List<Reading> = [], history: List<Acknowledgement> = [] }

// Takes the action on the server and in the model.
fn Model.act(edit self, shipment: Shipment, action: Action) {
  report = json.decode<Report>(shipment.report().body)
  match action {
    :send(samples) =>
      @send(shipment, samples.map(sample => sample.reading(@now.round_down(1h) - 6h)))
    :repeat_latest =>
      @send(shipment, report.latest.map(last => Reading { ..last, at: @now.round_down(1h) }))
    :acknowledge(position) => @acknowledge(shipment, report.alerts.get(position) else return)
    :acknowledge_all => for alert in report.alerts { @acknowledge(shipment, alert) }
    :wait => {
      @now += 13h
      set_clock(@now)
    }
    :change_setpoint(is_lower) => {
      setpoint: treatment.Celsius = if is_lower { 0 } else { 0.5 }
      patch = json.object().object("temperatures", json.object().put("treatment_celsius", setpoint))
      expect planner().patch(shipment.path, patch.finish()).status() == 200
      if setpoint != report.order.temperatures.treatment_celsius { @history.clear() }
    }
    :unload => expect set_time(shipment.path, "unloaded_at", @now - 2h).status() == 200
    :lose_power => {
      power_loss()
      start([])
    }
  }
}

fn Model.send(edit self, shipment: Shipment, readings: List<Reading>) {
  expect upload(shipment.sender, readings).json_at("rejected") == "[]"
  @readings.extend(readings)
}

fn Model.acknowledge(edit self, shipment: Shipment, alert: Alert) {
  signoff = Signoff { by: "pat", at: @now, note: "Call {@history.size}" }
  expect shipment.acknowledge(alert.trouble.value, signoff.note).status() == 200
  @history.push(Acknowledgement { seen: alert.trouble.value, signoff })
}

fn Model.note_for(self, found: Finding) -> Note? {
  current = found.trouble
  last = try @history.last_where(
    each => (each.seen.kind, each.seen.probe) == (current.kind, current.probe)
  )
  if (Trouble { ..current, until: last.seen.until }) != last.seen { return none }
  if current.kind is :silent and @now > last.signoff.at + 24h { return none }
  if current.until is some(until) and last.seen.until is some(then) and until > then + 24h {
    return none
  }

  if current.kind is :too_warm
      and found.rose_from is some(from)
      and last.seen.until is some(then)
      and then <= from {
    return none
  }

  last.signoff.note
}

fn Model.check(self, shipment: Shipment) {
  report = json.decode<Report>(shipment.report().body)
  expected = trouble_model.inspection(report.order, @readings, @now, report.completed_at)
  notes = expected.findings.map(found => @note_for(found))
  expect report.latest == expected.latest
  expect report.alerts.map(alert => alert.trouble.value)
    == expected.findings.map(found => found.trouble)
  expect report.alerts.map(alert => alert.acknowledged?.note) == notes

  status = report.order.status().name
  expect shipment.is_listed("status={status}&alerts=any") == (notes.size > 0)
  expect shipment.is_listed("status={status}&alerts=new") == notes.any(note => note is none)
}

test "the whole server's alerts agree with a plain model" (first: List<Sample>, actions: Actions) {
  set_time_limit(120s)
  with_shipment(shipment => {
    var model = Model { now: at("15:10") }
    set_clock(model.now)
    model.act(shipment, :send(first))
    for action in actions {
      model.act(shipment, action)
      model.check(shipment)
    }
  })
}
