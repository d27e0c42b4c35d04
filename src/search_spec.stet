// Which orders a search should find. Only claims use this, and it calls none of the code that it
// judges.
part of search

spec fn is_in_scope(search: Search, order: Order) -> Bool {
  (order.unloaded_at is none) == (search.status is :open)
    and order.voyage == (search.voyage else order.voyage)
    and order.container == (search.container else order.container)
}

spec fn has_outlook(
  state: State,
  search: Search,
  order: Order,
  readings: [Reading],
  now: Moment,
) -> Bool {
  opaque
  search.outlook.is_empty() or any outlook in search.outlook {
    outlook == port_outlook(state, order, readings, now)
      or outlook == connection_outlook(state, order, readings, now)
  }
}

spec fn has_alerts(
  state: State,
  search: Search,
  id: Str,
  order: Order,
  readings: [Reading],
  now: Moment,
  completed_at: Moment?,
) -> Bool {
  opaque
  aboard = counted(order, readings, now)
  search.alerts is none or any found: Finding {
    is_trouble(order, aboard, now, completed_at, found.trouble)
      and has_its_rise(aboard, found)
      and (search.alerts is some(:any)
        or every made in acknowledged(state, id) { not alerts.still_applies(made, found, now) })
  }
}

// Whether it's right that the order is listed, or that it's left out, by its stored readings.
spec fn is_right_choice(
  state: State,
  search: Search,
  id: Str,
  order: Order,
  now: Moment,
  is_listed: Bool,
) -> Bool {
  opaque
  any readings: List<Reading> {
    is_history(state, order, readings, now) and any completed_at: Moment? {
      treatment_spec.is_completion(order, readings, now, completed_at)
        and is_listed
          == (has_outlook(state, search, order, readings, now)
            and has_alerts(state, search, id, order, readings, now, completed_at))
    }
  }
}

spec fn is_unjudged(state: State, search: Search, id: Str, now: Moment) -> Bool {
  state.orders.row(id) is some(order)
    and is_in_scope(search, order)
    and has_too_many_readings(state, order, now)
}

spec fn lists(reports: [Report], id: Str) -> Bool {
  any found in reports { found.id == id }
}

spec fn is_sorted_by_id(reports: [Report]) -> Bool {
  every j in 0..reports.size {
    every i in 0..j { reports[i].id < reports[j].id }
  }
}

// A page is for the ids after the cursor that it was given, up to the one that it returns.
spec fn is_in_range(id: Str, after: Str, next: Text?) -> Bool {
  after < id and not (next is some(last) and last < id)
}
