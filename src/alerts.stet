// Decides which of an order's troubles a planner has already seen.
import format { Flat }
import json { Json }
import ./trouble { Finding, Trouble }

// How much longer a trouble may run before planners are asked about it again.
const grace = 24h

pub type Note = Text where 1 <= it.char_count() <= 500

pub data Signoff is Json { by: Text, at: Moment, note: Note }

// `seen` is the trouble as it was when it was acknowledged.
pub data Acknowledgement { seen: Trouble, signoff: Signoff }

pub data Alert { trouble: Flat<Trouble>, acknowledged: Signoff? }
pub Alert is Json { writes_null = true }

pub fn for_findings(findings: [Finding], saved: [Acknowledgement], now: Moment) -> List<Alert> {
  claim shows(result, findings, saved, now)

  findings.map(found => Alert {
    trouble: Flat(found.trouble),
    acknowledged: saved.first_where(each => each.applies_to(found, now))?.signoff,
  })
}

fn Acknowledgement.applies_to(self, found: Finding, now: Moment) -> Bool {
  claim result == still_applies(self, found, now)

  current = found.trouble

  // Silence has no `until`, so it runs on by the clock.
  run_on = if current.kind is :silent {
    now - @signoff.at
  } else {
    (current.until else return false) - (@seen.until else return false)
  }

  has_warmed_up = current.kind is :too_warm
    and found.rose_from is some(from)
    and @seen.until is some(seen_until)
    and from >= seen_until

  @is_about(current)
    and current.since == @seen.since
    and current.celsius == @seen.celsius
    and run_on <= grace
    and not has_warmed_up
}

pub fn Acknowledgement.is_about(self, current: Trouble) -> Bool {
  @seen.kind == current.kind and @seen.probe == current.probe
}

pub spec fn still_applies(made: Acknowledgement, found: Finding, now: Moment) -> Bool {
  (seen, current) = (made.seen, found.trouble)
  (seen.kind, seen.probe, seen.since, seen.celsius)
      == (current.kind, current.probe, current.since, current.celsius)
    and if seen.kind is :silent {
      now - made.signoff.at <= 24h
    } else {
      seen.until is some(then)
        and current.until is some(until)
        and until - then <= 24h
        and not (seen.kind is :too_warm and found.rose_from is some(from) and then <= from)
    }
}

// There's an alert for each finding. It has the signoff of an acknowledgement that still applies,
// if any does.
pub spec fn shows(
  alerts: [Alert],
  findings: [Finding],
  saved: [Acknowledgement],
  now: Moment,
) -> Bool {
  alerts.size == findings.size and every i in 0..alerts.size {
    alerts[i].trouble.value == findings[i].trouble and match alerts[i].acknowledged {
      some(signoff) => any made in saved {
        still_applies(made, findings[i], now) and made.signoff == signoff
      }
      none => every made in saved { not still_applies(made, findings[i], now) }
    }
  }
}
