// What a report's outlooks should be. Only claims use this, and it calls none of the code that it
// judges.
part of reports

spec fn outlook_by(order: Order, readings: [Reading], now: Moment, deadline: Moment) -> Outlook {
  if not treatment_spec.can_finish(order, readings, now, deadline) { return :will_miss }
  if treatment_spec.is_on_track(order, readings, now, deadline) { :on_track } else { :unconfirmed }
}

pub spec fn port_outlook(state: State, order: Order, readings: [Reading], now: Moment) -> Outlook? {
  voyage = state.voyages.row(order.voyage) else return none
  outlook_by(order, readings, now, voyage.arrives_at)
}

pub spec fn connection_outlook(
  state: State,
  order: Order,
  readings: [Reading],
  now: Moment,
) -> Outlook? {
  voyage = state.voyages.row(order.voyage) else return none
  leaves_at = order.connection_leaves_at else return none
  if leaves_at < voyage.arrives_at {
    :will_miss
  } else {
    outlook_by(order, readings, now, leaves_at)
  }
}

pub spec fn acknowledged(state: State, id: Str) -> [alerts.Acknowledgement] {
  state.acknowledgements.row(id) else []
}
