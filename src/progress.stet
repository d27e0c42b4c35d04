// How far an order's treatment has got, and whether it will be done in time.
import ./plan { Order, PlannedTime, Transfers, Voyage }
import ./state_spec { is_aboard }
import ./treatment { Reading, Stretch, Terms }
import ./treatment_lemmas as lemmas
import ./treatment_spec {
  can_finish, could_qualify, counted, goes_on_cold, is_broken, is_cold, is_completion,
  is_dependable, is_found, is_on_track, is_treated, qualifies,
}

// `waiting` has no stretch under way, and `failed` was unloaded too soon for one to finish.
pub type Phase = waiting | running | complete | failed

pub data Progress {
  phase: Phase,
  stretch: Stretch,
  // When it was completed, or else when it will be if all readings still to come are cold. It's
  // none once it can't be.
  earliest_completion: Moment?,
  // The same, but unless a stretch is under way and up to date, this supposes that one starts no
  // sooner than `soonest_restart`. It's none for an unloaded order that isn't complete.
  cautious_completion: Moment?,
}

// Readings that are dated after this don't count. So an empty container can't finish a treatment.
pub fn counts_until(order: Order, now: Moment) -> Moment { min(order.unloaded_at else now, now) }

// Verdicts and alerts are both made from just the readings that count.
pub fn counts(order: Order, reading: Reading, now: Moment) -> Bool {
  order.loaded_at <= reading.at <= counts_until(order, now)
}

pub fn assess(order: Order, readings: [Reading], now: Moment) -> Progress {
  claim (result.phase is :complete) == is_treated(order, readings, now)
  claim if result.phase is :complete {
    qualifies(order.terms, order.loaded_at, counted(order, readings, now), result.stretch.start)
  }

  // The forecast is the end of the first stretch that the readings so far don't rule out.
  claim is_found(order.terms, order.loaded_at, counted(order, readings, now), result.stretch)
  claim match result.earliest_completion {
    some(done) => done == result.stretch.start + 1h * order.terms.hours
      and done <= (order.unloaded_at else done)
    none => order.unloaded_at is some(end) and end < result.stretch.start + 1h * order.terms.hours
  }

  claim if result.cautious_completion is some(cautious) {
    result.earliest_completion is some(earliest) and earliest <= cautious
  }

  // Fruit is never passed before the agreed time has gone by with it aboard.
  claim if result.phase is :complete {
    now - order.loaded_at >= 1h * order.terms.hours
      and (order.unloaded_at else now) - order.loaded_at >= 1h * order.terms.hours
  }

  terms = order.terms
  aboard = readings.filter(reading => counts(order, reading, now))
  stretch = treatment.find_stretch(terms, order.loaded_at, aboard)
  prove aboard == counted(order, readings, now)
  prove every start: Moment {
    if qualifies(terms, order.loaded_at, aboard, start) {
      stretch.heard_until - stretch.start >= 1h * terms.hours
    }
  } by {
    lemmas.heard_if_any_qualifies(terms, order.loaded_at, aboard, stretch, start)
  }

  earliest = stretch.start + terms.length()
  is_running = stretch.heard_until > stretch.start

  phase: Phase = if stretch.completed_at(terms) is not none {
    :complete
  } else if order.unloaded_at is some(end) and end < earliest {
    :failed
  } else if is_running {
    :running
  } else {
    :waiting
  }

  is_up_to_date = now - stretch.heard_until <= terms.max_gap()
  cautious: Moment? = match phase {
    :complete => earliest
    _ if order.status() is :unloaded => none
    :running if is_up_to_date => earliest
    else => max(earliest, soonest_restart(terms, aboard, now) + terms.length())
  }

  Progress {
    phase,
    stretch,
    earliest_completion: if phase is :failed { none } else { earliest },
    cautious_completion: cautious,
  }
}

// A new stretch could start now, unless a required probe has a warm reading at this very moment.
fn soonest_restart(terms: Terms, readings: [Reading], now: Moment) -> Moment {
  is_warm_now = readings.any(reading => {
    reading.at == now and terms.is_warm(reading) and terms.probes.has(reading.probe)
  })

  if is_warm_now { treatment.just_after(now) } else { now }
}

// Fruit is never passed on a stretch that has a warm reading in it, even at one of its ends.
pub proof fn warm_fruit_never_passes(
  order: Order,
  readings: [Reading],
  now: Moment,
  reading: Reading,
) {
  require assess(order, readings, now).phase is :complete
  require counted(order, readings, now).has(reading), order.terms.probes.has(reading.probe)
  require 0s <= reading.at - assess(order, readings, now).stretch.start <= 1h * order.terms.hours

  claim reading.celsius < order.terms.below_celsius

  start = assess(order, readings, now).stretch.start
  lemmas.nothing_warm_inside(
    order.terms,
    order.loaded_at,
    counted(order, readings, now),
    start,
    reading,
  )
}

// Nor does either forecast rest on such a stretch.
pub proof fn warm_fruit_is_in_no_forecast(
  order: Order,
  readings: [Reading],
  now: PlannedTime,
  reading: Reading,
  done: Moment,
) {
  spec progress = assess(order, readings, now)

  require progress.earliest_completion == done or progress.cautious_completion == done
  require counted(order, readings, now).has(reading), order.terms.probes.has(reading.probe)
  require 0s <= done - reading.at <= 1h * order.terms.hours

  claim reading.celsius < order.terms.below_celsius

  (terms, aboard) = (order.terms, counted(order, readings, now))
  restart = soonest_restart(terms, aboard, now)
  start = if progress.earliest_completion == done { progress.stretch.start } else { restart }
  lemmas.nothing_warm_inside(terms, order.loaded_at, aboard, start, reading)
}

// If every required probe reads cold from its last reading on, the earliest completion comes true.
pub proof fn cold_readings_meet_the_forecast(
  order: Order,
  known: [Reading],
  asked_at: PlannedTime,
  done: Moment,
  readings: [Reading],
  now: Moment,
) {
  spec before = counted(order, known, asked_at)
  spec after = counted(order, readings, now)

  require assess(order, known, asked_at).earliest_completion == done
  require goes_on_cold(order.terms, order.loaded_at, before, after, done)

  claim is_completion(order, readings, now, done)

  (terms, first) = (order.terms, assess(order, known, asked_at).stretch.start)
  prove could_qualify(terms, order.loaded_at, before, max(order.loaded_at, asked_at + 1us))
  prove done - first == 1h * terms.hours
  prove every time: Moment {
    every probe in terms.probes {
      if order.loaded_at <= time < done {
        is_cold(terms, order.loaded_at, after, probe, time)
          != is_broken(terms, order.loaded_at, before, probe, time)
      }
    }
  } by {
    lemmas.cold_unless_broken(terms, order.loaded_at, before, after, done, probe, time)
  }
}

pub proof fn earliest_means_can_finish(
  order: Order,
  readings: [Reading],
  now: Moment,
  deadline: PlannedTime,
) {
  claim (assess(order, readings, now).earliest_completion is some(done) and done <= deadline)
    == can_finish(order, readings, now, deadline)
}

pub proof fn cautious_means_on_track(
  order: Order,
  readings: [Reading],
  now: Moment,
  deadline: PlannedTime,
) {
  claim (assess(order, readings, now).cautious_completion is some(done) and done <= deadline)
    == is_on_track(order, readings, now, deadline)

  (terms, aboard) = (order.terms, counted(order, readings, now))
  progress = assess(order, readings, now)
  stretch = progress.stretch
  prove every start: Moment {
    if is_dependable(order, readings, now, start) {
      progress.cautious_completion is some(done) and done - start <= 1h * terms.hours
    }
  } by {
    lemmas.under_way_if_heard_lately(terms, order.loaded_at, aboard, stretch, now, start)
  }

  lemmas.under_way_if_heard_lately(terms, order.loaded_at, aboard, stretch, now, stretch.start)
  restart = soonest_restart(terms, aboard, now)
  prove if order.unloaded_at is none {
    is_dependable(order, readings, now, max(stretch.start, restart))
  }
}

// A verdict only depends on which readings were taken with the cargo aboard. It ignores their order
// and repeats, and the readings of the container's other cargoes.
pub proof fn same_readings_aboard_give_same_verdict(
  order: Order,
  one: [Reading],
  other: [Reading],
  now: Moment,
) {
  require every reading: Reading {
    if is_aboard(order, reading.at) and reading.at <= now { one.has(reading) == other.has(reading) }
  }

  claim assess(order, one, now).phase == assess(order, other, now).phase
  claim assess(order, one, now).earliest_completion == assess(order, other, now).earliest_completion
  claim assess(order, one, now).cautious_completion == assess(order, other, now).cautious_completion

  (first, second) = (counted(order, one, now), counted(order, other, now))
  (in_first, in_second) = (assess(order, one, now).stretch, assess(order, other, now).stretch)
  lemmas.found_no_later(order.terms, order.loaded_at, first, second, in_first, in_second)
  lemmas.found_no_later(order.terms, order.loaded_at, second, first, in_second, in_first)
}

// Verdicts and forecasts ignore an order's transfers, and so their pre-cooling.
pub proof fn transfers_change_no_verdict(
  order: Order,
  transfers: Transfers,
  readings: [Reading],
  now: Moment,
) {
  claim assess(Order { ..order, transfers }, readings, now) == assess(order, readings, now)
}

// `unconfirmed` only makes it if readings that haven't been uploaded yet turn out to be cold.
pub type Outlook = on_track | unconfirmed | will_miss

pub fn Progress.for_port(self, voyage: Voyage) -> Outlook { @against(voyage.arrives_at) }

// The treatment may finish on the quay, so a container can miss its port and make its connection.
pub fn Progress.for_connection(self, voyage: Voyage, leaves_at: Moment) -> Outlook {
  if voyage.arrives_at > leaves_at { :will_miss } else { @against(leaves_at) }
}

fn Progress.against(self, deadline: Moment) -> Outlook {
  if @cautious_completion is some(done) and done <= deadline { return :on_track }
  if @earliest_completion is some(done) and done <= deadline { return :unconfirmed }
  :will_miss
}
