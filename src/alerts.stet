// Decides which of an order's troubles a planner has already seen.
import format { Flat }
import json { Json }
import ./treatment { Reading }
import ./trouble { Rises, Trouble }
import ./trouble_spec { are_rises, has_risen }

// How much longer a trouble may run before planners are asked about it again.
const grace = 24h

pub type Note = Text where 1 <= it.char_count() <= 500

pub data Signoff is Json { by: Text, at: Moment, note: Note }

// `seen` is the trouble as it was when it was acknowledged.
pub data Acknowledgement { seen: Trouble, signoff: Signoff }

pub data Alert { trouble: Flat<Trouble>, acknowledged: Signoff? }
pub Alert is Json { writes_null = true }

pub fn for_troubles(
  troubles: [Trouble],
  rises: Rises,
  saved: [Acknowledgement],
  now: Moment,
) -> List<Alert> {
  claim every aboard: List<Reading> {
    if are_rises(aboard, troubles, rises) { shows(result, troubles, saved, aboard, now) }
  }

  troubles.map(current => Alert {
    trouble: Flat(current),
    acknowledged: saved.first_where(each => each.applies_to(current, rises, now))?.signoff,
  })
}

fn Acknowledgement.applies_to(self, current: Trouble, rises: Rises, now: Moment) -> Bool {
  claim every aboard: List<Reading> {
    every troubles: List<Trouble> {
      if troubles.has(current) and are_rises(aboard, troubles, rises) {
        result == covers(self, current, aboard, now)
      }
    }
  }

  // Silence has no `until`, so it runs on by the clock.
  run_on = if current.kind is :silent {
    now - @signoff.at
  } else {
    (current.until else return false) - (@seen.until else return false)
  }

  has_warmed_up = current.kind is :too_warm
    and current.probe is some(probe)
    and @seen.until is some(seen_until)
    and rises.has_one_since(probe, seen_until)

  @is_about(current)
    and current.since == @seen.since
    and current.celsius == @seen.celsius
    and run_on <= grace
    and not has_warmed_up
}

pub fn Acknowledgement.is_about(self, current: Trouble) -> Bool {
  @seen.kind == current.kind and @seen.probe == current.probe
}

pub spec fn covers(
  made: Acknowledgement,
  current: Trouble,
  aboard: [Reading],
  now: Moment,
) -> Bool {
  seen = made.seen
  (seen.kind, seen.probe, seen.since, seen.celsius)
      == (current.kind, current.probe, current.since, current.celsius)
    and if seen.kind is :silent {
      now - made.signoff.at <= 24h
    } else {
      seen.until is some(then)
        and current.until is some(until)
        and until - then <= 24h
        and not (seen.kind is :too_warm
          and seen.probe is some(probe)
          and has_risen(aboard, probe, then))
    }
}

// There's an alert for each trouble. It has the signoff of an acknowledgement that covers it, if
// any does.
pub spec fn shows(
  alerts: [Alert],
  troubles: [Trouble],
  saved: [Acknowledgement],
  aboard: [Reading],
  now: Moment,
) -> Bool {
  alerts.size == troubles.size and every i in 0..alerts.size {
    alerts[i].trouble.value == troubles[i] and match alerts[i].acknowledged {
      some(signoff) => any made in saved {
        covers(made, troubles[i], aboard, now) and made.signoff == signoff
      }
      none => every made in saved { not covers(made, troubles[i], aboard, now) }
    }
  }
}
