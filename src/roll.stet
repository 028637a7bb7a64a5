// The vendors that the organizer vouches for. There's one roll for the whole market.
import bytes { Bytes }
import ./refusal { Refusal }
import ./terms { CodeHash, Name, Years }

const max_vendors = 10_000

pub data Enrollment { years: Years, code_hash: CodeHash }

pub type Roll { pub readonly vendors: Map<Name, Enrollment> = Map() }

pub Roll is Bytes

pub fn Roll.new() -> Roll { Roll {} }

// Returns the years that the organizer vouches for, or none unless that's the id's current code.
// This is all that a draw is told of who sent a request.
pub fn Roll.vouched_years(self, id: Name, code_hash: CodeHash?) -> Years? {
  enrollment = try @vendors.get(id)
  if code_hash == enrollment.code_hash { enrollment.years } else { none }
}

// Adds a vendor, or replaces the years and code of one who's already there.
pub fn Roll.enroll(edit self, id: Name, enrollment: Enrollment) fails Refusal {
  @check_room(id)
  @vendors[id] = enrollment
}

// Fails if `enroll` would.
pub fn Roll.check_room(self, id: Name) fails Refusal {
  if not @vendors.has(id) and @vendors.size >= max_vendors { fail Refusal.full }
}
