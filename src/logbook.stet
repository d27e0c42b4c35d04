// Every reading that each container has uploaded. A day's readings are a set, so what's stored
// doesn't depend on how they were ordered, batched or repeated.
import time
import server/store
import ./logbook_lemmas { bound, keys_follow_dates }
import ./treatment { Reading }

// A container may log far more often than it's told to. This is all eight probes every 7 seconds.
pub const max_per_day = 100_000

// The most that one request can judge. The longest treatment, as it's told to log, has 1.7 million.
pub const max_per_order = 2_000_000

// A row for each day is far quicker to read back than a row for each reading.
pub data Day { readings: List<Reading> }

// A container's number and a date in UTC.
pub type DayKey = (Text, time.Date)

pub type Logbook = store.Table<(Text, time.Date), Day, store.OnDisk>

pub spec fn is_filed(logbook: Logbook, key: DayKey, reading: Reading) -> Bool {
  logbook.row(key) is some(day) and day.readings.has(reading)
}

spec fn arrives_for(key: DayKey, reading: Reading, container: Str, batch: [Reading]) -> Bool {
  batch.has(reading) and key.0 == container and key.1 == time.date(reading.at)
}

spec fn day_size(logbook: Logbook, key: DayKey) -> Int { logbook.row(key)?.readings.size else 0 }

// Only such a day may turn a reading away, and no verdict is made from it. So a verdict never rests
// on which readings happened to arrive first.
pub spec fn is_overfull(logbook: Logbook, key: DayKey) -> Bool { day_size(logbook, key) > 100_000 }

// A reading that the day already has needs no more room.
pub spec fn has_room(logbook: Logbook, key: DayKey, reading: Reading) -> Bool {
  is_filed(logbook, key, reading) or not is_overfull(logbook, key)
}

// `added` counts the new readings that were filed.
pub data Recorded { added: Int = 0, turned_away: Set<Reading> = Set() }

// Files each reading that there's room for.
pub fn record(edit logbook: Logbook, container: Str, batch: [Reading]) -> Recorded {
  claim every key: DayKey {
    every reading: Reading {
      is_filed(logbook, key, reading)
        == (is_filed(old logbook, key, reading)
          or (arrives_for(key, reading, container, batch) and has_room(old logbook, key, reading)))
    }
  }

  claim every reading: Reading {
    result.turned_away.has(reading)
      == (batch.has(reading)
        and not has_room(old logbook, (container, time.date(reading.at)), reading))
  }

  claim every key: DayKey {
    logbook.row(key) == (old logbook).row(key)
      or (key.0 == container and logbook.row(key) is not none)
  }

  by_date = batch.group_by(reading => time.date(reading.at))
  var recorded = Recorded {}
  for date, arrivals in by_date {
    invariant every key: DayKey {
      every reading: Reading {
        is_filed(logbook, key, reading)
          == (is_filed(old logbook, key, reading)
            or (arrives_for(key, reading, container, batch)
              and has_room(old logbook, key, reading)
              and not _rest.has(key.1)))
      }
    }

    invariant every reading: Reading {
      recorded.turned_away.has(reading)
        == (batch.has(reading)
          and not has_room(old logbook, (container, time.date(reading.at)), reading)
          and not _rest.has(time.date(reading.at)))
    }

    invariant every key: DayKey {
      if key.0 != container or _rest.has(key.1) { logbook.row(key) == (old logbook).row(key) }
    }

    prove every reading: Reading {
      arrivals.has(reading) == (batch.has(reading) and time.date(reading.at) == date)
    }

    of_day = add_to_day(edit logbook, (container, date), arrivals)
    recorded.added += of_day.added
    recorded.turned_away.add_all(of_day.turned_away)
  }

  recorded
}

fn add_to_day(edit logbook: Logbook, key: DayKey, arrivals: [Reading]) -> Recorded {
  claim every other: DayKey {
    other == key or logbook.row(other) == (old logbook).row(other)
  }

  claim (old logbook).row(key) is none or logbook.row(key) is not none
  claim every reading: Reading {
    is_filed(logbook, key, reading)
      == (is_filed(old logbook, key, reading)
        or (arrivals.has(reading) and has_room(old logbook, key, reading)))
  }

  claim every reading: Reading {
    result.turned_away.has(reading)
      == (arrivals.has(reading) and not has_room(old logbook, key, reading))
  }

  known = logbook.get(key)?.readings else []

  // The batch that overfills a day is kept, since that's how `spanning` knows not to trust the day.
  if known.size > max_per_day {
    return Recorded { turned_away: Set.of(arrivals).difference(Set.of(known)) }
  }

  readings = merged(known, arrivals)
  if readings == known { return Recorded {} }

  added = readings.size - known.size
  logbook.put(key, Day { readings })
  Recorded { added }
}

fn merged(known: [Reading], arrivals: [Reading]) -> List<Reading> {
  claim every reading: Reading {
    result.has(reading) == (known.has(reading) or arrivals.has(reading))
  }

  var readings = known + arrivals
  readings.sort_by(reading => (reading.at, reading.probe, reading.celsius))
  readings.dedup()
  readings
}

pub fn on_date(logbook: Logbook, container: Str, date: time.Date) -> List<Reading> {
  logbook.get((container, date))?.readings else []
}

spec fn is_in_span(key: DayKey, container: Str, from: Moment, until: Moment) -> Bool {
  key.0 == container and time.date(from) <= key.1 <= time.date(until)
}

spec data Days { dates: List<time.Date> }

// Of the days from `from` to `until`, one is overfull, or some add up to more than can be judged.
pub spec fn has_too_many(logbook: Logbook, container: Str, from: Moment, until: Moment) -> Bool {
  any days: Days {
    (every date in days.dates { time.date(from) <= date <= time.date(until) })
      and is_once_each(days.dates)
      and (days.dates.sum(date => day_size(logbook, (container, date))) > 2_000_000
        or any date in days.dates { is_overfull(logbook, (container, date)) })
  }
}

spec fn is_once_each(dates: [time.Date]) -> Bool {
  every j in 0..dates.size {
    every i in 0..j { dates[i] != dates[j] }
  }
}

// All the readings of the days that `from` and `until` are in, and of the days between them, or
// none if they're too many to judge.
pub fn spanning(logbook: Logbook, container: Str, from: Moment, until: Moment) -> List<Reading>? {
  claim match result {
    some(readings) => readings.size <= max_per_order and every reading: Reading {
      readings.has(reading) == any key: DayKey {
        is_in_span(key, container, from, until) and is_filed(logbook, key, reading)
      }
    }
    none => has_too_many(logbook, container, from, until)
  }

  claim every key: DayKey {
    if is_in_span(key, container, from, until) and is_overfull(logbook, key) { result is none }
  }

  (first, last) = (time.date(from), time.date(until))

  // The bounds imply `under`, but a proof can't compare the keys of different containers.
  days = logbook.all().under(container).from((container, first)).through((container, last))
  spec rows = days.plan.rows
  spec low = bound(container, first)
  spec high = bound(container, last)
  prove every key: DayKey {
    if key.0 == container {
      low.follows(key) == (key.1 < first)
        and (high.follows(key) or high.covers(key)) == (key.1 <= last)
    }
  } by {
    keys_follow_dates(container, first, key)
    keys_follow_dates(container, last, key)
  }

  prove every key: DayKey {
    if rows.has(key) { key.0 == container }
  }

  prove every key: DayKey {
    if rows.has(key) { first <= key.1 <= last }
  }

  prove every key: DayKey {
    if key.0 == container and first <= key.1 <= last { rows.get(key) == logbook.row(key) }
  }

  var readings = List<Reading>()
  spec var seen = List<time.Date>()
  for row in days {
    invariant readings.size
      == seen.sum(date => day_size(logbook, (container, date)))
      <= max_per_order
    invariant every date in seen {
      rows.has((container, date)) and not _rest.rows_left().has((container, date))
    }

    invariant is_once_each(seen)
    invariant every key: DayKey {
      if rows.has(key) and is_overfull(logbook, key) { _rest.rows_left().has(key) }
    }

    invariant every reading: Reading {
      readings.has(reading) == any key: DayKey {
        rows.has(key) and is_filed(logbook, key, reading) and not _rest.rows_left().has(key)
      }
    }

    day = row.value()
    spec seen = seen + [row.key().1]
    spec so_far = Days { dates: seen }
    prove every date in so_far.dates { first <= date <= last }
    prove is_once_each(so_far.dates)
    prove so_far.dates.sum(date => day_size(logbook, (container, date)))
      == readings.size + day.readings.size
    if day.readings.size > max_per_day { return none }
    if readings.size + day.readings.size > max_per_order { return none }
    readings.extend(day.readings)
  }

  readings
}

pub fn Day.includes(self, earlier: Day) -> Bool {
  claim result == every reading in earlier.readings { @readings.has(reading) }

  Set.of(@readings).has_all(Set.of(earlier.readings))
}
