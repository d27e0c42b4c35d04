// Lists the reports that match a planner's search, a page at a time.
part search_spec

import json { Json }
import server/http { Request }
import server/store
import server/verbs { Verbs }
import ./access { Planner }
import ./alerts
import ./logbook
import ./plan { ContainerNumber, Name, Order, Status }
import ./progress { Outlook }
import ./reports { Report, acknowledged, connection_outlook, port_outlook }
import ./state { database, State }
import ./state_spec { has_too_many_readings, is_history, is_valid }
import ./treatment { Reading }
import ./treatment_spec { counted }
import ./trouble { Finding }
import ./trouble_spec { has_its_rise, is_trouble }

pub fn add_routes(edit router: http.Router<Text>) {
  router.with(reports.judging, group => group.read("GET /orders", list))
}

type PageSize = Int where 1 <= it <= 1_000

// `new` asks for an alert that isn't acknowledged.
type AlertFilter = new | any

data Search is http.Query {
  voyage: Name? = none,
  container: ContainerNumber? = none,
  status: Status = :open,
  outlook: List<Outlook> = [],  // An order matches if its port or its connection has one of these.
  alerts: AlertFilter? = none,
  after: Text = "",
  limit: PageSize = 100,
}

// `unjudged` has the ids of orders with too many readings, whatever outlook or alerts were asked
// for.
data Page { orders: List<Report>, unjudged: List<Text>, next: Text? }
Page is Json { writes_null = true }

// A page ends early once this many readings have been judged, so that a search that matches little
// can't run for long. That's about 1,000 containers on a month's voyage.
const readings_per_page = 2_000_000

fn list(_: Planner, request: Request, search: Search) -> Page {
  now = Clock.now()
  database.read(request, state => find_page(state, search, now, readings_per_page))
}

fn find_page(state: State, search: Search, now: Moment, max_readings: Int) -> Page {
  proved require max_readings > 0

  // Each page takes up where the last one ended, so no order is on two of them.
  claim if result.next is some(last) { search.after < last and state.orders.row(last) is not none }
  claim result.orders.size <= search.limit and is_sorted_by_id(result.orders)
  claim every found in result.orders {
    is_in_range(found.id, search.after, result.next)
      and state.orders.row(found.id) == found.order
      and is_in_scope(search, found.order)
  }

  claim every id in result.unjudged {
    is_in_range(id, search.after, result.next) and is_unjudged(state, search, id, now)
  }

  // Of the other orders in its range, it has just those with the outlook and alerts asked for.
  claim every id: Text {
    if is_valid(state)
        and state.orders.row(id) is some(order)
        and is_in_scope(search, order)
        and is_in_range(id, search.after, result.next) {
      result.unjudged.has(id)
        or is_right_choice(state, search, id, order, now, lists(result.orders, id))
    }
  }

  var orders = List<Report>(), unjudged = List<Text>(), judged = 0, last_id: Text? = none
  for row in search.candidates(state) {
    invariant if last_id is none { orders.is_empty() and unjudged.is_empty() and judged == 0 }
    invariant if last_id is some(last) {
      search.after < last and state.orders.row(last) is not none
    }

    invariant orders.size <= search.limit and is_sorted_by_id(orders)
    invariant every found in orders {
      is_in_range(found.id, search.after, last_id)
        and state.orders.row(found.id) == found.order
        and is_in_scope(search, found.order)
    }

    // The walk has all that's left after `last_id`, and everything up to it has been decided.
    invariant every id: Text {
      if _rest.rows_left().has(id) { (last_id else search.after) < id }
    }

    invariant every id: Text {
      if state.orders.row(id) is some(order)
          and is_in_scope(search, order)
          and (last_id else search.after) < id {
        _rest.rows_left().has(id)
      }
    }

    invariant every id: Text {
      if is_valid(state)
          and state.orders.row(id) is some(order)
          and is_in_scope(search, order)
          and search.after < id <= (last_id else search.after) {
        unjudged.has(id) or is_right_choice(state, search, id, order, now, lists(orders, id))
      }
    }

    (id, order) = (row.key(), row.value())
    if not search.wants_order(order) { continue }
    if orders.size == search.limit or judged >= max_readings {
      return Page { orders, unjudged, next: last_id }
    }

    if state.readings_for(order, now) is some(readings) {
      (found, _) = reports.report(state, id, order, readings, now)
      proof alerts_decide(state, search, found, readings, now)
      prove if is_valid(state) {
        is_right_choice(state, search, id, order, now, search.wants(found))
      }

      if search.wants(found) { orders.push(found) }
      judged += readings.size
    } else {
      unjudged.push(id)
      judged += logbook.max_per_order
    }

    last_id = id
  }

  Page { orders, unjudged, next: none }
}

type OrderWalk = store.Iter<Text, Order, store.InMemory, store.ByIndex<Text>>

// The orders after the cursor, from the index that narrows the search most.
fn Search.candidates(self, state: State) -> OrderWalk {
  claim result.plan.is_exact and not result.plan.is_reversed and not result.plan.is_limited
  claim not result.has_started and identical(result.rows_left(), result.plan.rows)
  claim every id: Text {
    if result.plan.rows.get(id) is some(order) { @after < id and state.orders.row(id) == order }
  }

  claim every id: Text {
    if state.orders.row(id) is some(order) and is_in_scope(self, order) and @after < id {
      result.plan.rows.get(id) is not none
    }
  }

  indexed = if @container is some(number) {
    state.orders.all_with_key(it => it.container, number)
  } else if @voyage is some(voyage) {
    state.orders.all_with_key(it => it.voyage, voyage)
  } else {
    state.orders.all_with_key(it => it.status, @status.name)
  }

  spec rows = indexed.plan.rows
  cursor: store.Prefix<Text> = @after
  prove every id: Text { (cursor.follows(id) or cursor.covers(id)) == (id <= @after) }
  prove every id: Text {
    if rows.get(id) is some(order) { order == state.orders.row(id) }
  }

  prove every id: Text {
    if state.orders.row(id) is some(order) and is_in_scope(self, order) { rows.get(id) is not none }
  }

  walk = indexed.after(cursor)
  prove every id: Text {
    if walk.plan.rows.get(id) is some(order) { rows.get(id) == order }
  }

  prove every id: Text {
    if walk.plan.rows.get(id) is not none { @after < id }
  }

  prove every id: Text {
    if rows.get(id) is not none and @after < id { walk.plan.rows.get(id) is not none }
  }

  walk
}

fn Search.wants_order(self, order: Order) -> Bool {
  claim result == is_in_scope(self, order)

  order.status() == @status
    and (@voyage is none or @voyage == order.voyage)
    and (@container is none or @container == order.container)
}

fn Search.wants(self, found: Report) -> Bool { @wants_outlook(found) and @wants_alerts(found) }

fn Search.wants_outlook(self, found: Report) -> Bool {
  @outlook.is_empty()
    or @outlook.any(outlook => outlook == found.port or outlook == found.connection)
}

fn Search.wants_alerts(self, found: Report) -> Bool {
  match @alerts {
    none => true
    some(:any) => not found.alerts.is_empty()
    some(:new) => found.alerts.any(alert => alert.acknowledged is none)
  }
}

proof fn alerts_decide(
  state: State,
  search: Search,
  found: Report,
  readings: [Reading],
  now: Moment,
) {
  require alerts.shows(
    found.alerts,
    trouble.inspect(found.order, readings, now, found.completed_at).findings,
    acknowledged(state, found.id),
    now,
  )
  claim search.wants_alerts(found)
    == has_alerts(state, search, found.id, found.order, readings, now, found.completed_at)
}
