// One draw. Its key is private to this module, and other modules can't write its fields.
//
// A vendor's request comes with `vouched_years`, which are the roll's years for their id, or none
// if they didn't give its current code.
import bytes { Bytes }
import sha256
import ./allotment { Allotment }
import ./plan { Plan }
import ./ranking { Placing }
import ./refusal { Refusal }
import ./terms { Admission, Entry, Key, Meters, Name, Releaser, Years }

const max_entries = 10_000

// These were measured with the longest names, and rounded up. An entry's bytes include its place.
const bytes_per_draw = 1_000
const bytes_per_pitch = 100
pub const bytes_per_entry = 300

pub type Commitment = [u8; 32]

pub type Draw {
  key: Key,
  pub readonly closes_at: Moment,
  pub readonly admission: Admission = :anyone,
  pub readonly plan: Plan = Plan.new(),            // as it was when the draw was opened
  pub readonly entries: Map<Name, Entry> = Map(),  // by id, in the order that they arrived
  pub readonly order: List<Placing>? = none,       // none until the draw has closed
  pub readonly allotment: Allotment = Allotment.empty(),
}
  claim every id, entry in @entries { entry.id == id }
  // allow(slow-guard): A draw has at most 1,000 pitches and 10,000 vendors.
  claim @allotment.is_valid(@plan.pitches, @order else [])
  claim @allotment.passes_nobody_over(@plan.pitches, @order else [])

pub Draw is Bytes

// A draw keeps its key, its closing time, who may enter, its pitches, and each entry in its row,
// where only the size can change. Once it has closed, all that changes is who has given up and who
// has their pitches.
pub spec fn Draw.keeps_promises_of(self, earlier: Draw) -> Bool {
  @key == earlier.key
    and @closes_at == earlier.closes_at
    and @admission == earlier.admission
    and @plan == earlier.plan
    and (every id, entry in earlier.entries { @entries.get(id)?.years == entry.years })
    and earlier.entries.size <= @entries.size
    and (every at, entry in earlier.entries.values() {
      @entries.values()[at].id == entry.id and @entries.values()[at].years == entry.years
    })
    and (earlier.order is none
      or (@order == earlier.order and identical(@entries, earlier.entries)))
    and @allotment.keeps_promises_of(earlier.allotment)
}

// So what each command keeps, any number of them keep.
pub proof fn promises_last(first: Draw, second: Draw, third: Draw) {
  require second.keeps_promises_of(first), third.keeps_promises_of(second)
  claim third.keeps_promises_of(first)
}

// **Scores.** So no command changes anyone's score, whatever sizes are corrected.
pub proof fn scores_stand(earlier: Draw, later: Draw, id: Name) {
  require later.keeps_promises_of(earlier), earlier.entries.has(id)
  claim later.entries.has(id)
    and ranking.placing_of(later.key, later.entries[id]).score
      == ranking.placing_of(earlier.key, earlier.entries[id]).score
}

// The draw is as it was when it was opened with this key.
pub spec fn Draw.is_new(
  self,
  key: Key,
  closes_at: Moment,
  admission: Admission,
  plan: Plan,
) -> Bool {
  @key == key
    and @closes_at == closes_at
    and @admission == admission
    and @plan == plan
    and @entries.is_empty()
    and @order is none
}

// The order has each entry with its score under this draw's key, and nothing else, best first. Each
// holder has the smallest pitch that was left for them.
pub spec fn Draw.is_drawn_fairly(self) -> Bool {
  @order is some(order)
    and is_permutation(order, @entries.values().map(entry => ranking.placing_of(@key, entry)))
    and ranking.is_in_order(order)
    and @allotment.wastes_no_space(@plan.pitches, order)
}

pub fn Draw.new(key: Key, closes_at: Moment, admission: Admission, plan: Plan) -> Draw {
  Draw { key, closes_at, admission, plan, allotment: allotment.hand_out(plan, []) }
}

// The bytes of memory that the draw will need once it has closed, if nobody else enters.
pub fn Draw.footprint(self) -> i128 {
  bytes_per_draw
    + bytes_per_pitch * i128(@plan.pitches.size)
    + bytes_per_entry * i128(@entries.size)
}

pub fn Draw.commitment(self) -> Commitment {
  claim result == sha256.sha256_of(@key)

  sha256.sha256(@key)
}

pub fn Draw.is_closed(self) -> Bool { @order is not none }

pub fn Draw.revealed_key(self) -> Key? {
  claim (result is none) == (@order is none)
  claim if result is some(key) { sha256.sha256(key) == @commitment() }

  if @is_closed() { @key } else { none }
}

pub fn Draw.is_due_to_close(self, now: Moment) -> Bool { not @is_closed() and now >= @closes_at }

// Draws the order and hands out the pitches. Returns the key, which is now public.
pub fn Draw.close(edit self, now: Moment) -> Key {
  proved require @order is none and now >= @closes_at
  claim result == @revealed_key() and @is_drawn_fairly()
  claim @keeps_promises_of(old self) and @allotment.releases.is_empty()
  claim every id: Name { @entries.get(id) == (old @entries).get(id) }

  // Every vendor gets exactly one place.
  claim @order is some(order)
    and order.size == @entries.size
    and order.all_distinct(placing => placing.entry.id)
    and every _, entry in @entries { order.any(placing => placing.entry == entry) }

  @free_spare_room()
  drawn = ranking.rank(@key, @entries.values())
  @allotment = allotment.hand_out(@plan, drawn)
  @order = drawn
  @key
}

// A map keeps room to grow into, which a closed draw's footprint doesn't allow for.
pub fn Draw.free_spare_room(edit self) {
  claim @entries.entry_list() == (old @entries).entry_list()

  @entries.shrink_to_fit()
}

// Returns false if the draw already had this very entry, so a vendor can safely send it again.
pub fn Draw.register(edit self, entry: Entry, vouched_years: Years?, now: Moment) -> Bool
    fails Refusal {
  spec is_new = not (old @entries).has(entry.id)
  spec fits = if is_new {
    old @entries.size < 10_000 and not (old @plan).is_too_small_for(entry.size)
  } else {
    (old @entries)[entry.id] == entry
  }

  spec is_vouched_for = if is_new {
    vouched_years == entry.years
  } else {
    vouched_years is not none
  }

  spec is_admitted = old @admission == :anyone or is_vouched_for

  claim succeeds == (old @order is none and now < @closes_at and fits and is_admitted)
  claim if succeeds { result == is_new and @entries.get(entry.id) == entry }
  claim if fails { identical(self, old self) }
  claim identical(@allotment, old @allotment)

  @check_entry(entry, vouched_years, now)
  if @entries.has(entry.id) { return false }
  @entries[entry.id] = entry
  true
}

// Fails if `register` would.
pub fn Draw.check_entry(self, entry: Entry, vouched_years: Years?, now: Moment) fails Refusal {
  // The time isn't enough by itself, since a clock can be set back after the key is out.
  if @is_closed() or now >= @closes_at { fail Refusal.closed }
  if @admission == :roll and vouched_years is none { fail Refusal.unlisted }
  if @entries.get(entry.id) is some(existing) {
    if existing != entry { fail Refusal.taken }
  } else if @admission == :roll and vouched_years != entry.years {
    fail Refusal.years
  } else if @plan.is_too_small_for(entry.size) {
    fail Refusal.size
  } else if @entries.size >= max_entries {
    fail Refusal.full
  }
}

// Sets the size of a vendor's entry, and returns the size that it had.
pub fn Draw.resize(edit self, id: Name, size: Meters, vouched_years: Years?, now: Moment) -> Meters
    fails Refusal {
  old_size = @size_to_correct(id, size, vouched_years, now)
  if size != old_size { @entries[id].size = size }
  old_size
}

// Returns the size that the entry has now, or fails if `resize` would.
pub fn Draw.size_to_correct(
  self,
  id: Name,
  size: Meters,
  vouched_years: Years?,
  now: Moment,
) -> Meters fails Refusal {
  @check_identity(vouched_years)
  entry = @entries.get(id) else fail Refusal.absent
  if @plan.is_too_small_for(size) { fail Refusal.size }

  // The order shows each size and the pitches go by them, so the close makes them final.
  if size != entry.size and (@is_closed() or now >= @closes_at) { fail Refusal.closed }
  entry.size
}

// The vendor's row in the order, which is one less than their place.
pub fn Draw.row_of(self, id: Name) -> Size fails Refusal {
  drawn = @order else fail Refusal.early
  drawn.find_where(placing => placing.entry.id == id) else fail Refusal.absent
}

// Returns the row of a vendor who asks to give up, or fails if they can't.
pub fn Draw.row_to_release(self, id: Name, vouched_years: Years?) -> Size fails Refusal {
  if not @is_closed() { fail Refusal.early }
  @check_identity(vouched_years)
  @row_of(id)
}

// In a draw without the roll, anyone may have entered an id, so its code doesn't show whose entry
// that is.
fn Draw.check_identity(self, vouched_years: Years?) fails Refusal {
  if @admission != :roll or vouched_years is none { fail Refusal.unlisted }
}

// A pitch that was given up, and who has it now.
pub data Handover { pitch: Name, heir: Name? }

// Takes out a vendor who is still in. Returns none if they were waiting.
pub fn Draw.release(edit self, row: Size, releaser: Releaser) -> Handover? {
  proved require @order is some(drawn) and row < drawn.size and not @allotment.releases.has(row)

  drawn = @order else panic("the draw has closed")
  at = try @allotment.release(@plan.pitches, drawn, row, releaser)
  Handover {
    pitch: @plan.pitches[at].name,
    heir: @allotment.holders[at].map(heir => drawn[heir].entry.id),
  }
}
