// The fields that a row of the usage file and a whole customer both have. With one layout, rows can
// be joined into customers in place. Copying them to a second list took 2% longer.
import ./bill { Usage }
import ./prices { Units }

// The name is in a text, and `plan` is a position in a set of plans. Both are kept beside the list
// of entries.
pub data Entry { name_start: Size, name_size: Size, units: Units, days: u8, plan: u32 }

pub const blank_entry = Entry { name_start: 0, name_size: 0, units: 0, days: 0, plan: 0 }

// Days outside this range would make the code panic.
pub spec fn Entry.usage(self) -> Usage { Usage { units: @units, days: Int(@days).clamp(1, 31) } }

// The reader makes no other kind.
pub spec fn Entry.is_in_range(self, plans: Set<Text>) -> Bool { @days <= 31 and @plan < plans.size }

pub spec fn Entry.has_usage_of(self, other: Entry) -> Bool {
  @units == other.units and @days == other.days and @plan == other.plan
}
