// What's true of the stored data between changes. Only claims use this, and it calls none of the
// code that it judges.
import time
import ./logbook { DayKey, is_filed, is_overfull }
import ./plan { Order }
import ./state { State }
import ./treatment { Reading }

// `State.rules` proves that every change keeps this true.
pub spec fn is_valid(state: State) -> Bool {
  has_one_cargo_at_a_time(state) and has_every_voyage(state) and is_filed_by_date(state)
}

pub proof fn a_new_state_is_valid() { claim is_valid(State {}) }

pub spec fn has_one_cargo_at_a_time(state: State) -> Bool {
  every id: Text {
    every other_id: Text {
      if state.orders.row(id) is some(order) and state.orders.row(other_id) is some(other) {
        id == other_id or not share_a_container(order, other)
      }
    }
  }
}

// Some reading would count for both.
pub spec fn share_a_container(one: Order, other: Order) -> Bool {
  one.container == other.container
    and any at: Moment { is_aboard(one, at) and is_aboard(other, at) }
}

pub spec fn is_aboard(order: Order, at: Moment) -> Bool {
  order.loaded_at <= at <= (order.unloaded_at else at)
}

pub spec fn has_every_voyage(state: State) -> Bool {
  every id: Text {
    if state.orders.row(id) is some(order) { state.voyages.row(order.voyage) is not none }
  }
}

pub spec fn is_filed_by_date(state: State) -> Bool {
  every key: DayKey {
    every reading: Reading {
      if is_filed(state.logbook, key, reading) { key.1 == time.date(reading.at) }
    }
  }
}

pub spec fn is_open_order(state: State, container: Str, order: Order) -> Bool {
  order.container == container
    and order.unloaded_at is none
    and any id: Text { state.orders.row(id) == order }
}

// Of the time that the cargo has been aboard, `readings` has all that its container has uploaded,
// and nothing else. None can have been turned away for lack of room.
pub spec fn is_history(state: State, order: Order, readings: [Reading], now: Moment) -> Bool {
  every reading: Reading {
    if is_aboard(order, reading.at) and reading.at <= now {
      key = (order.container, time.date(reading.at))
      readings.has(reading) == is_filed(state.logbook, key, reading)
        and not is_overfull(state.logbook, key)
    }
  }
}

pub spec fn has_too_many_readings(state: State, order: Order, now: Moment) -> Bool {
  until = min(order.unloaded_at else now, now)
  logbook.has_too_many(state.logbook, order.container, order.loaded_at, until)
}
