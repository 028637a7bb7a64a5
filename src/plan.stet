// The market's pitches. There's one plan, and each draw keeps a copy of it.
import bytes { Bytes }
import ./refusal { Refusal }
import ./terms { Meters, Name }

const max_pitches = 1_000

pub data Pitch { name: Name, size: Meters }

pub type Plan { pub readonly pitches: List<Pitch> = [] }
  // They're in byte order of name, so no name is there twice.
  claim every at in 1..@pitches.size { @pitches[at - 1].name < @pitches[at].name }

pub Plan is Bytes

pub fn Plan.new() -> Plan { Plan {} }

// That name has that size, or is gone if the size is none, and every other pitch is as it was.
pub spec fn Plan.is_after_setting(self, earlier: Plan, name: Name, size: Meters?) -> Bool {
  every pitch: Pitch {
    @pitches.has(pitch)
      == if pitch.name == name { pitch.size == size } else { earlier.pitches.has(pitch) }
  }
}

// Adds a pitch or replaces its size, or removes it if `size` is none. Returns false if that changed
// nothing.
pub fn Plan.set(edit self, name: Name, size: Meters?) -> Bool fails Refusal {
  claim if succeeds { @is_after_setting(old self, name, size) }
  claim if succeeds { result == (@pitches != old @pitches) }

  @check_room(name, size)
  at = @pitches.find_where(pitch => pitch.name >= name) else @pitches.size
  old_size = if at < @pitches.size and @pitches[at].name == name { @pitches[at].size } else { none }
  if size == old_size { return false }
  if old_size is not none { _ = @pitches.remove(at) }
  if size is some(meters) { @pitches.insert(at, Pitch { name, size: meters }) }
  true
}

// Fails if `set` would.
pub fn Plan.check_room(self, name: Name, size: Meters?) fails Refusal {
  if size is none or @pitches.size < max_pitches { return }
  if not @pitches.any(pitch => pitch.name == name) { fail Refusal.full }
}

// A plan with no pitches sets no limit on a stall.
pub fn Plan.is_too_small_for(self, stall: Meters) -> Bool {
  not @pitches.is_empty() and @pitches.all(pitch => pitch.size < stall)
}
