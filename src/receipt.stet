// Takes or rejects each entry of a batch by itself, and says which were rejected.
import json { Json }
import time
import ./logbook { DayKey, Logbook, has_room, is_filed }
import ./treatment { Reading }

const max_clock_error = 5m

pub type Reason = invalid | future | day_full
pub data Rejection is Json { index: Int, reason: Reason }
pub data Receipt is Json { received: Int, added: Int, rejected: List<Rejection> }

// An entry is none if it's invalid.
pub fn take_entries(
  edit days: Logbook,
  container: Str,
  entries: [Reading?],
  now: Moment,
) -> Receipt {
  claim has_taken(old days, days, container, entries, now)
  claim names_the_rest(result, old days, container, entries, now)

  // No entry is dropped in silence.
  claim every index in 0..entries.size {
    (entries[index] is some(reading)
        and is_filed(days, (container, time.date(reading.at)), reading))
      or any rejection in result.rejected { rejection.index == index }
  }

  latest = now + max_clock_error
  timely = entries.filter_map(entry => entry).filter(reading => reading.at <= latest)
  recorded = logbook.record(edit days, container, timely)

  var rejected = List<Rejection>()
  for index, entry in entries {
    reason: Reason = match entry {
      none => :invalid
      some(reading) if reading.at > latest => :future
      some(reading) if recorded.turned_away.has(reading) => :day_full
      some(_) => continue
    }

    rejected.push(Rejection { index, reason })
  }

  Receipt { received: entries.size, added: recorded.added, rejected }
}

// The first reason to reject an entry that applies, if any does.
spec fn reason_for(before: Logbook, container: Str, entry: Reading?, now: Moment) -> Reason? {
  reading = entry else return :invalid
  if reading.at - now > 5m { return :future }
  if has_room(before, (container, time.date(reading.at)), reading) { none } else { :day_full }
}

// `after` has the readings of `before`, and each entry that there's no reason to reject, under this
// container and its own date, and no others.
pub spec fn has_taken(
  before: Logbook,
  after: Logbook,
  container: Str,
  entries: [Reading?],
  now: Moment,
) -> Bool {
  every key: DayKey {
    every reading: Reading {
      is_filed(after, key, reading)
        == (is_filed(before, key, reading)
          or (entries.has(reading)
            and reason_for(before, container, reading, now) is none
            and key.0 == container
            and key.1 == time.date(reading.at)))
    }
  }
}

// The receipt counts every entry, and lists just those with a reason, in order and once each.
pub spec fn names_the_rest(
  receipt: Receipt,
  before: Logbook,
  container: Str,
  entries: [Reading?],
  now: Moment,
) -> Bool {
  receipt.received == entries.size
    and (every i in 1..receipt.rejected.size {
      receipt.rejected[i - 1].index < receipt.rejected[i].index
    })
    and every rejection: Rejection {
      receipt.rejected.has(rejection)
        == (0 <= rejection.index < entries.size
          and reason_for(before, container, entries[rejection.index], now) == rejection.reason)
    }
}
