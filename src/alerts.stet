// Decides which of an order's troubles a planner has already seen.
import format { Flat }
import json { Json }
import ./trouble { Trouble }

// How much longer a trouble may run before planners are asked about it again.
const grace = 24h

pub type Note = Text where 1 <= it.char_count() <= 500

pub data Signoff is Json { by: Text, at: Moment, note: Note }

// `seen` is the trouble as it was when it was acknowledged.
pub data Acknowledgement { seen: Trouble, signoff: Signoff }

pub data Alert { trouble: Flat<Trouble>, acknowledged: Signoff? }
pub Alert is Json { writes_null = true }

pub fn for_troubles(troubles: [Trouble], saved: [Acknowledgement], now: Moment) -> List<Alert> {
  troubles.map(current => Alert {
    trouble: Flat(current),
    acknowledged: saved.first_where(each => each.applies_to(current, now))?.signoff,
  })
}

fn Acknowledgement.applies_to(self, current: Trouble, now: Moment) -> Bool {
  // Silence has no `until`, so it runs on by the clock.
  run_on = (current.until else now) - (@seen.until else @signoff.at)
  @is_about(current)
    and current.since == @seen.since
    and current.celsius == @seen.celsius
    and run_on <= grace
}

pub fn Acknowledgement.is_about(self, current: Trouble) -> Bool {
  @seen.kind == current.kind and @seen.probe == current.probe
}
