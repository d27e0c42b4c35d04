// The stored data, and the rules that every change to it has to pass.
import error
import server/http { Request, Response }
import server/saved_state { Tx }
import server/store
import ./access { Planner }
import ./alerts { Acknowledgement }
import ./logbook { Logbook }
import ./plan { Order, Voyage }
import ./progress
import ./state_spec {
  has_too_many_readings, is_filed_by_date, is_history, is_open_order, is_valid, share_a_container,
}
import ./treatment { Reading }

pub data ContainerKey { hash: Text }

pub type State {
  pub voyages: store.Table<Text, Voyage> = store.Table(),
  pub orders: store.Table<Text, Order, store.InMemory, OrderIndexes> = store.Table(),
  // By container number.
  pub keys: store.Table<Text, ContainerKey, store.InMemory, KeyIndexes> = store.Table(),
  pub logbook: Logbook = store.Table(),
  // By order id. An order has at most one for each kind of trouble and probe.
  pub acknowledgements: store.Table<Text, List<Acknowledgement>> = store.Table(),
}

pub State is store.Tables

pub const database = saved_state.Database<State>.new()

// Makes a planner's change. The router has tested the role already, but the proof of `State.rules`
// only knows what the change itself tests.
pub fn change_plans(
  request: Request,
  planner: Planner,
  change: fn(edit State, edit Tx) -> Response fails error.Error,
) -> Response {
  database.write(request, planner, (state, tx) => {
    if tx.role != access.planner_role { fail error.forbidden() }
    change(edit state, edit tx)
  })
}

pub data OrderIndexes {
  container: store.Index<Text>,
  voyage: store.Index<Text>,
  status: store.Index<Text>,
}

OrderIndexes is store.Indexes<Text, Order> {
  fn add_keys(edit self, _id: Text, order: Order) {
    @container.add(order.container)
    @voyage.add(order.voyage)
    @status.add(order.status().name)
  }
}

pub data KeyIndexes { hash: store.Index<Text> }

KeyIndexes is store.Indexes<Text, ContainerKey> {
  fn add_keys(edit self, _number: Text, key: ContainerKey) { @hash.add_unique(key.hash) }
}

pub fn State.container_with_key(self, hash: Str) -> Text? {
  (number, _) = try @keys.find(it => it.hash, hash)
  number
}

// There's at most one, since two open orders would overlap.
pub fn State.open_order(self, container: Str) -> Order? {
  claim match result {
    some(order) => is_open_order(self, container, order)
    none => every order: Order { not is_open_order(self, container, order) }
  }

  @orders
    .all_with_key(it => it.container, container)
    .values()
    .first_where(it => it.status() is :open)
}

// Whether an order other than `id` has this order's container for some of the same time.
pub fn State.is_double_booked(self, id: Str, order: Order) -> Bool {
  claim result == any other_id: Text {
    other_id != id and @orders.row(other_id) is some(other) and share_a_container(other, order)
  }

  others = @orders.all_with_key(it => it.container, order.container).to_list()
  others.any(((other_id, other)) => other_id != id and other.overlaps(order))
}

// Every reading that counts for the order, and perhaps some from its first and last days that
// don't. It's none if they're too many to judge.
pub fn State.readings_for(self, order: Order, now: Moment) -> List<Reading>? {
  claim if result is some(readings) and is_filed_by_date(self) {
    is_history(self, order, readings, now)
  }

  claim if result is some(readings) { readings.size <= logbook.max_per_order }
  claim if result is none { has_too_many_readings(self, order, now) }

  logbook.spanning(@logbook, order.container, order.loaded_at, progress.counts_until(order, now))
}

pub State is saved_state.Stored {
  // A key may be revoked while a request that used it is still running.
  fn check_caller(self, user: saved_state.AppUser, _now: Moment) {
    hash = user.key_hash else return
    if @container_with_key(hash) is none { fail error.new(401, code: "key_revoked") }
  }

  fn rules(before: State, after: State, edit tx: Tx) {
    // A new table won't compile until it's listed here.
    State { voyages, orders, keys, logbook: days, acknowledgements } = after

    plans_untouched = voyages.all_changes(before.voyages, (_, _, _) => false)
      and orders.all_changes(before.orders, (_, _, _) => false)
      and keys.all_changes(before.keys, (_, _, _) => false)
      and acknowledgements.all_changes(before.acknowledgements, (_, _, _) => false)
    only_planners = tx.role == access.planner_role or plans_untouched
    kept_only_planners = tx.keeps_rule("only planners change plans", only_planners)
    proved require kept_only_planners

    voyages_exist = orders.all_new_values(before.orders, it => it.voyage, id => voyages.has(id))
      and voyages.all_changes(before.voyages, (id, _, _) => voyages.has(id))
    kept_voyages_exist = tx.keeps_rule("an order's voyage exists", voyages_exist)
    proved require kept_voyages_exist

    one_at_a_time = orders.all_changes(before.orders, (id, _, saved) => {
      not (saved is some(order) and after.is_double_booked(id, order))
    })

    kept_one_at_a_time = tx.keeps_rule("a container carries one order at a time", one_at_a_time)
    proved require kept_one_at_a_time

    none_stale = orders.all_changes(before.orders, (id, old_order, new_order) => {
      earlier = old_order else return true
      (new_order is some(order) and earlier.keeps_acknowledgements(order))
        or not acknowledgements.has(id)
    })

    kept_none_stale = tx.keeps_rule("acknowledgements end with what they were about", none_stale)
    proved require kept_none_stale

    own_readings = days.all_changes(before.logbook, ((number, _), _, _) => {
      access.is_container(tx.user_id, tx.role, number)
    })

    kept_own_readings = tx.keeps_rule("only a container adds to its readings", own_readings)
    proved require kept_own_readings

    none_lost = days.all_changes(before.logbook, (_, old_day, new_day) => {
      earlier = old_day else return true
      new_day is some(day) and day.includes(earlier)
    })

    kept_none_lost = tx.keeps_rule("a reading is never lost or changed", none_lost)
    proved require kept_none_lost

    // Only the tests that break a rule on purpose skip the proof.
    if not tx.skips_proof {
      proved require if is_valid(before) { is_valid(after) }
    }
  }
}
