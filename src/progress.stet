// How far an order's treatment has got, and whether it will be done in time.
import ./plan { Order, Voyage }
import ./treatment { Reading, Stretch }

// `waiting` has no stretch under way, and `failed` was unloaded too soon for one to finish.
pub type Phase = waiting | running | complete | failed

pub data Progress {
  phase: Phase,
  stretch: Stretch,
  // When it was completed, or else when it will be if all readings still to come are cold. It's
  // none once it can't be.
  earliest_completion: Moment?,
  // The same, but unless a stretch is under way and up to date, this supposes that one starts now.
  cautious_completion: Moment?,
}

// Readings that are dated after this don't count. So an empty container can't finish a treatment.
pub fn counts_until(order: Order, now: Moment) -> Moment { min(order.unloaded_at else now, now) }

pub fn assess(order: Order, readings: [Reading], now: Moment) -> Progress {
  terms = order.terms
  cutoff = counts_until(order, now)
  stretch = treatment.find_stretch(terms, order.loaded_at, readings.filter(it => it.at <= cutoff))
  earliest = stretch.start + terms.length()
  is_running = stretch.heard_until > stretch.start

  phase: Phase = if stretch.completed_at(terms) is not none {
    :complete
  } else if order.unloaded_at is some(end) and end < earliest {
    :failed
  } else if is_running {
    :running
  } else {
    :waiting
  }

  is_up_to_date = now - stretch.heard_until <= terms.max_gap()
  cautious: Moment? = match phase {
    :complete => earliest
    _ if order.status() is :unloaded => none
    :running if is_up_to_date => earliest
    else => max(earliest, now + terms.length())
  }

  Progress {
    phase,
    stretch,
    earliest_completion: if phase is :failed { none } else { earliest },
    cautious_completion: cautious,
  }
}

// `unconfirmed` only makes it if readings that haven't been uploaded yet turn out to be cold.
pub type Outlook = on_track | unconfirmed | will_miss

pub fn Progress.for_port(self, voyage: Voyage) -> Outlook { @against(voyage.arrives_at) }

// The treatment may finish on the quay, so a container can miss its port and make its connection.
pub fn Progress.for_connection(self, voyage: Voyage, leaves_at: Moment) -> Outlook {
  if voyage.arrives_at > leaves_at { :will_miss } else { @against(leaves_at) }
}

fn Progress.against(self, deadline: Moment) -> Outlook {
  if @cautious_completion is some(done) and done <= deadline { return :on_track }
  if @earliest_completion is some(done) and done <= deadline { return :unconfirmed }
  :will_miss
}
