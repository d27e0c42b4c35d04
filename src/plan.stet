// What planners enter. A value that breaks a `where` here is refused as it's read.
import json { Json }
import ./state_spec { is_aboard }
import ./treatment { Celsius, Terms }

pub type Name = Text where 1 <= it.char_count() <= 100

const year_2000 = Moment.from_seconds(946_684_800)
const year_3000 = Moment.from_seconds(32_503_680_000)

// The range leaves room to add a treatment's length and still have a date that can be written.
pub type PlannedTime = Moment where year_2000 <= it < year_3000, "must be in the years 2000 to 2999"

// One ship's passage to one port. All of its orders share the arrival time.
pub data Voyage is Json { vessel: Name, port: Name, arrives_at: PlannedTime }

// Only capitals are accepted, so that a container has one spelling.
pub type ContainerNumber = Text where is_container_number(it), "must be 4 capitals and 7 digits"

fn is_container_number(text: Str) -> Bool {
  text.size == 11
    and text.bytes[..4].all(byte => byte is 'A'..='Z')
    and text.bytes[4..].all(byte => byte.is_digit())
}

pub data Temperatures is Json {
  damage_limit_celsius: Celsius,
  treatment_celsius: Celsius,
  holding_celsius: Celsius,
}
  where damage_limit_celsius <= treatment_celsius and damage_limit_celsius <= holding_celsius,
    "can't be below the damage limit"

pub type PrecoolAmount = Celsius where 0.01 <= it <= 5

// A time when the container is planned to be unplugged.
pub data Transfer is Json {
  from: PlannedTime,
  until: PlannedTime,
  // How much colder than usual to run beforehand.
  precool_by_celsius: PrecoolAmount? = none,
} where from < until, "must end after it starts"

pub fn Transfer.precool_from(self) -> Moment { @from - 6h }

pub type Transfers = List<Transfer> where it.size <= 100, "can't be more than 100"

// One cargo in one container. It's open until it has an `unloaded_at`.
pub data Order is Json {
  container: ContainerNumber,
  voyage: Name,
  cargo: Name,
  terms: Terms,
  temperatures: Temperatures,
  loaded_at: PlannedTime,
  unloaded_at: PlannedTime? = none,
  connection_leaves_at: PlannedTime? = none,
  transfers: Transfers = [],
}
  where temperatures.treatment_celsius < terms.below_celsius,
    "treatment_celsius must be less than below_celsius",
    loaded_at <= (unloaded_at else loaded_at), "unloaded_at can't be before loaded_at"

pub type Status = open | unloaded

pub fn Order.status(self) -> Status {
  if @unloaded_at is none { :open } else { :unloaded }
}

// Whether the two cargoes would be aboard at the same moment.
pub fn Order.overlaps(self, other: Order) -> Bool {
  claim result == any at: Moment { is_aboard(self, at) and is_aboard(other, at) }

  not (@ends_before(other) or other.ends_before(self))
}

fn Order.ends_before(self, other: Order) -> Bool {
  @unloaded_at is some(end) and end < other.loaded_at
}

// Whether what a planner said of this order's alerts still stands once it's been changed.
pub fn Order.keeps_acknowledgements(self, changed: Order) -> Bool {
  // The routes and `State.rules` both call this, so only this claim would notice a mistake in it.
  claim result
    == ((@container, @terms, @temperatures)
      == (changed.container, changed.terms, changed.temperatures))

  @container == changed.container
    and @terms == changed.terms
    and @temperatures == changed.temperatures
}
