// What planners see of an order. Nothing here is cached, so a report always follows from the
// readings and plans that are stored.
part reports_spec

import error
import json { Json }
import server/http { Request }
import server/verbs { Verbs }
import ./access { Planner }
import ./alerts { Alert }
import ./plan { Order }
import ./progress { Outlook, Phase }
import ./state { database, State }
import ./state_spec { is_history, is_valid }
import ./treatment { Break, Reading }
import ./treatment_spec { counted }
import ./trouble { Finding, Trouble }
import ./trouble_spec { has_risen }

// The limits for a route that judges up to `logbook.max_per_order` readings at a time.
pub const judging = http.Options { cpu: 5s, memory: 512 << 20 }

pub fn add_routes(edit router: http.Router<Text>) {
  router.with(judging, group => group.read("GET /orders/:id", show))
}

pub data StretchView { from: Moment, until: Moment }

pub data Report {
  id: Text,
  order: Order,
  phase: Phase,
  stretch: StretchView?,
  last_break: Break?,
  completed_at: Moment?,
  earliest_completion: Moment?,
  arrives_at: Moment,
  port: Outlook,
  connection: Outlook?,
  latest: List<Reading>,
  alerts: List<Alert>,
}

pub Report is Json { writes_null = true }

fn show(_: Planner, request: Request, id: Str) -> Report {
  now = Clock.now()
  database.read(request, state => {
    (order, readings) = look_up(state, id, now)
    report(state, id, order, readings, now).0
  })
}

// An order and its readings. This fails as a route should if it can't have a report.
pub fn look_up(state: State, id: Str, now: Moment) -> (Order, List<Reading>) {
  order = error.found(state.orders.get(id))
  readings = state.readings_for(order, now)
    else fail error.conflict("The order has too many readings to judge.", code: "too_many_readings")

  (order, readings)
}

// Returns the report, and the findings that its alerts were made from.
pub fn report(
  state: State,
  id: Str,
  order: Order,
  readings: [Reading],
  now: Moment,
) -> (Report, List<Finding>) {
  // So whichever route asks, the claims below are about the stored order and its stored readings.
  proved require state.orders.row(id) == order
  proved require if is_valid(state) { is_history(state, order, readings, now) }

  spec shown = result.0
  claim shown.id == id and shown.order == order

  // The verdict, and the stretch that it rests on.
  claim (shown.phase is :complete) == treatment_spec.is_treated(order, readings, now)
  claim treatment_spec.is_completion(order, readings, now, shown.completed_at)
  claim if shown.completed_at is some(done) {
    shown.stretch is some(stretch)
      and stretch.until == done
      and stretch.from == progress.assess(order, readings, now).stretch.start
  }

  // The forecast. `progress.earliest_means_can_finish` ties `will_miss` to the earliest completion.
  claim shown.earliest_completion == progress.assess(order, readings, now).earliest_completion
  claim if shown.phase is :complete { shown.completed_at == shown.earliest_completion }
  claim state.voyages.row(order.voyage)?.arrives_at == shown.arrives_at
  claim shown.port == port_outlook(state, order, readings, now)
  claim shown.connection == connection_outlook(state, order, readings, now)

  // The latest readings and the alerts.
  claim shown.latest == trouble.inspect(order, readings, now, shown.completed_at).latest
  claim result.1 == trouble.inspect(order, readings, now, shown.completed_at).findings
  claim alerts.shows(shown.alerts, result.1, acknowledged(state, id), now)

  // No acknowledgement hides a probe that has warmed up since the last reading that it was about.
  // This follows from `shows`, but states the harm by itself, in case that rule is ever wrong.
  claim every alert in shown.alerts {
    if alert.trouble.value is Trouble { kind: :too_warm, probe: some(probe), .. }
        and alert.acknowledged is some(signoff) {
      any made in acknowledged(state, id) {
        made.signoff == signoff
          and made.seen.until is some(seen_until)
          and not has_risen(counted(order, readings, now), probe, seen_until)
      }
    }
  }

  voyage = state.voyages.get(order.voyage) else panic("an order's voyage exists")
  assessed = progress.assess(order, readings, now)
  stretch = assessed.stretch
  completed_at = stretch.completed_at(order.terms)
  until = completed_at else stretch.heard_until
  inspection = trouble.inspect(order, readings, now, completed_at)
  saved = state.acknowledgements.get(id) else []

  // For each deadline, the earliest completion decides `will_miss`, and the cautious one
  // `on_track`.
  spec leaves_at = order.connection_leaves_at else voyage.arrives_at
  proof progress.earliest_means_can_finish(order, readings, now, voyage.arrives_at)
  proof progress.earliest_means_can_finish(order, readings, now, leaves_at)
  proof progress.cautious_means_on_track(order, readings, now, voyage.arrives_at)
  proof progress.cautious_means_on_track(order, readings, now, leaves_at)

  made = Report {
    id,
    order,
    phase: assessed.phase,
    stretch: if until > stretch.start { StretchView { from: stretch.start, until } } else { none },
    last_break: stretch.follows,
    completed_at,
    earliest_completion: assessed.earliest_completion,
    arrives_at: voyage.arrives_at,
    port: assessed.for_port(voyage),
    connection: order.connection_leaves_at.map(leaves => assessed.for_connection(voyage, leaves)),
    latest: inspection.latest,
    alerts: alerts.for_findings(inspection.findings, saved, now),
  }

  (made, inspection.findings)
}
