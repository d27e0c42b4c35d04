// What planners enter. A value that breaks a `where` here is refused as it's read.
import json { Json }

pub type Name = Text where 1 <= it.char_count() <= 100

const year_2000 = Moment.from_seconds(946_684_800)
const year_3000 = Moment.from_seconds(32_503_680_000)

// The range leaves room to add a treatment's length and still have a date that can be written.
pub type PlannedTime = Moment where year_2000 <= it < year_3000, "must be in the years 2000 to 2999"

// One ship's passage to one port. All of its orders share the arrival time.
pub data Voyage is Json { vessel: Name, port: Name, arrives_at: PlannedTime }
