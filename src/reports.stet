// What planners see of their orders. Nothing here is cached, so a report always follows from the
// readings and plans that are stored.
import error
import json { Json }
import server/http { Request }
import server/verbs { Verbs }
import ./access { Planner }
import ./plan { Order }
import ./progress { Outlook, Phase }
import ./state { database, State }
import ./treatment { Break, Reading }

pub fn add_routes(edit router: http.Router<Text>) {
  router.with(http.Options { cpu: 5s }, group => group.read("GET /orders/:id", show))
}

data StretchView { from: Moment, until: Moment }

data Report {
  id: Text,
  order: Order,
  phase: Phase,
  stretch: StretchView?,
  last_break: Break?,
  completed_at: Moment?,
  earliest_completion: Moment?,
  arrives_at: Moment,
  port: Outlook,
  connection: Outlook?,
}

Report is Json { writes_null = true }

fn show(_: Planner, request: Request, id: Str) -> Report {
  now = Clock.now()
  database.read(request, state => {
    order = error.found(state.orders.get(id))
    report(state, id, order, state.readings_for(order, now), now)
  })
}

fn report(state: State, id: Str, order: Order, readings: [Reading], now: Moment) -> Report {
  voyage = state.voyages.get(order.voyage) else panic("an order's voyage exists")
  assessed = progress.assess(order, readings, now)
  stretch = assessed.stretch
  completed_at = stretch.completed_at(order.terms)
  until = completed_at else stretch.heard_until

  Report {
    id,
    order,
    phase: assessed.phase,
    stretch: if until > stretch.start { StretchView { from: stretch.start, until } } else { none },
    last_break: stretch.follows,
    completed_at,
    earliest_completion: assessed.earliest_completion,
    arrives_at: voyage.arrives_at,
    port: assessed.for_port(voyage),
    connection: order.connection_leaves_at.map(leaves => assessed.for_connection(voyage, leaves)),
  }
}
