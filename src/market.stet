// The market's draws, its roll and its plan, and the commands that change them. A restart runs the
// logged commands again, so each one carries the time and any random bytes that it needs.
part saving

import sha256
import ./draw { Commitment, Draw, Handover }
import ./plan { Plan }
import ./refusal { Refusal }
import ./roll { Enrollment, Roll }
import ./terms { Admission, CodeHash, Entry, Key, Meters, Name, Releaser, Years }

pub type Market {
  pub readonly draws: Map<Name, Draw> = Map(),
  pub readonly roll: Roll = Roll.new(),
  pub readonly plan: Plan = Plan.new(),
  pub readonly footprint: i128 = 0,
  pieces: List<u8> = [],  // empty, except while saving.stet loads a snapshot
}
  claim @footprint == @draws.values().sum(found => found.footprint())

pub fn Market.new() -> Market {
  claim result.draws.is_empty()
    and result.roll.vendors.is_empty()
    and result.plan.pitches.is_empty()

  Market {}
}

// So adding to the footprint can't overflow.
proof fn footprint_fits(state: Market) {
  claim 0 <= state.footprint <= i128(1) << 122

  sum_bounds(state.draws.values(), found => found.footprint(), 0, 1 << 66)
}

pub type Command =
  | open(draw: Name, closes_at: Moment, admission: Admission, key: Key, now: Moment)
  | register(draw: Name, entry: Entry, code_hash: CodeHash?, now: Moment)
  | close_next(now: Moment)  // Closes one draw whose time has come.
  | enroll(id: Name, enrollment: Enrollment)
  | set_pitch(name: Name, size: Meters?)  // With no size, it removes the pitch.
  | release(draw: Name, id: Name, code_hash: CodeHash)
  | vacate(draw: Name, id: Name)
  | resize(draw: Name, id: Name, size: Meters, code_hash: CodeHash, now: Moment)

// What a command did.
pub type Event =
  | opened(draw: Name, closes_at: Moment, commitment: Commitment)
  | already_opened(commitment: Commitment)
  | registered(draw: Name, entry: Entry)
  | already_registered
  | closed(draw: Name, entry_count: Size, key: Key)
  | enrolled(id: Name, years: Years)
  | pitch_set(name: Name, size: Meters?)
  | pitch_already_set
  | released(draw: Name, id: Name, releaser: Releaser, handover: Handover?)
  | already_released
  | resized(draw: Name, id: Name, old_size: Meters, new_size: Meters)
  | already_that_size

pub fn Market.draw(self, name: Name) -> read Draw fails Refusal {
  @draws.get(name) else fail Refusal.missing
}

// Why a command has to be refused, by README.md's rules. It's none if it has to be carried out.
pub spec fn Market.refusal_of(self, command: Command) -> Refusal? {
  match command {
    :open(name, closes_at, admission, _, now) => match @draws.get(name) {
      some(found) => if found.closes_at == closes_at and found.admission == admission {
        none
      } else {
        :exists
      }
      none => if now < closes_at { none } else { :past }
    }
    :register(name, entry, code_hash, now) => match @draws.get(name) {
      none => :missing
      some(found) if found.order is not none or now >= found.closes_at => :closed
      some(found) if found.admission == :roll and not @is_current_code(entry.id, code_hash) =>
        :unlisted
      some(found) => match found.entries.get(entry.id) {
        some(existing) => if existing == entry { none } else { :taken }
        none if found.admission == :roll and @roll.vendors.get(entry.id)?.years != entry.years =>
          :years
        none
          if found.plan.pitches.size > 0
            and (every pitch in found.plan.pitches { entry.size > pitch.size }) => :size
        none => if found.entries.size < 10_000 { none } else { :full }
      }
    }
    :close_next(now) => {
      is_one_due = any _, found in @draws { found.order is none and now >= found.closes_at }
      if is_one_due { none } else { :early }
    }
    :enroll(id, _) => if @roll.vendors.has(id) or @roll.vendors.size < 10_000 {
      none
    } else {
      :full
    }
    :set_pitch(name, size) => {
      is_new = size is not none and every pitch in @plan.pitches { pitch.name != name }
      if is_new and @plan.pitches.size >= 1_000 { :full } else { none }
    }
    :release(name, id, _) | :vacate(name, id) => match @draws.get(name) {
      none => :missing
      some(found) if found.order is none => :early
      some(found)
        if command is :release(_, _, code_hash)
          and (found.admission != :roll or not @is_current_code(id, code_hash)) => :unlisted
      some(found) => if any placing in found.order else [] { placing.entry.id == id } {
        none
      } else {
        :absent
      }
    }
    :resize(name, id, size, code_hash, now) => match @draws.get(name) {
      none => :missing
      some(found) if found.admission != :roll or not @is_current_code(id, code_hash) => :unlisted
      some(found) => match found.entries.get(id) {
        none => :absent
        some(_)
          if found.plan.pitches.size > 0
            and (every pitch in found.plan.pitches { size > pitch.size }) => :size
        some(entry) if entry.size == size => none
        some(_) => if found.order is none and now < found.closes_at { none } else { :closed }
      }
    }
  }
}

// The id is on the roll, and this is the hash of the code that it was last enrolled with.
pub spec fn Market.is_current_code(self, id: Name, code_hash: CodeHash?) -> Bool {
  @roll.vendors.get(id) is some(enrollment) and code_hash == enrollment.code_hash
}

// Of the open draws whose time has come, the one that was opened first.
pub spec fn Market.first_due(self, now: Moment) -> Name? {
  at = try @draws.values().find_where(found => found.order is none and now >= found.closes_at)
  @draws.key_at(at)
}

// Refuses some of what `execute` would, before it's written to the disk.
pub fn Market.precheck(self, command: Command) fails Refusal {
  // It refuses nothing that `execute` would carry out, and gives the reason that `execute` would.
  claim if fails reason { @refusal_of(command) == reason }

  // Apart from an OPEN, a command that's refused never reaches the disk.
  claim if succeeds and command is not :open(_, _, _, _, _) { @refusal_of(command) is none }

  claim never panics

  match command {
    :open(_, _, _, _, _) => {}
    :register(name, entry, code_hash, now) =>
      @draw(name).check_entry(entry, @roll.vouched_years(entry.id, code_hash), now)
    :close_next(now) => _ = @next_to_close(now)
    :enroll(id, _) => @roll.check_room(id)
    :set_pitch(name, size) => @plan.check_room(name, size)
    :release(name, id, code_hash) =>
      _ = @draw(name).row_to_release(id, @roll.vouched_years(id, code_hash))
    :vacate(name, id) => _ = @draw(name).row_of(id)
    :resize(name, id, size, code_hash, now) =>
      _ = @draw(name).size_to_correct(id, size, @roll.vouched_years(id, code_hash), now)
  }
}

// Its claims come in the order of the commands below, after those about all of them. Each group
// says first that nothing else has that command's effect, and then what the command does.
pub fn Market.execute(edit self, command: Command) -> Event fails Refusal {
  // ## Every command

  // A panic here would end the server, and again at each start, as the logged command is rerun.
  claim never panics

  // A valid command is carried out. Any other is refused for the right reason, and changes nothing.
  claim if succeeds { (old self).refusal_of(command) is none }
  claim if fails reason {
    (old self).refusal_of(command) == reason and identical(self, old self)
  }

  // No command loses a draw, loses or moves an entry, swaps a key, moves a closing time, changes a
  // draw's pitches or changes a published order.
  claim every name, was in old @draws {
    @draws.get(name) is some(found) and found.keeps_promises_of(was)
  }

  // A command touches no draw but its own.
  claim command is :open(_, _, _, _, _) or @draws.keys() == (old @draws).keys()
  claim every name, was in old @draws {
    identical(@draws[name], was) or match command {
      :open(_, _, _, _, _) | :enroll(_, _) | :set_pitch(_, _) => false
      :register(own, _, _, _) | :release(own, _, _) | :vacate(own, _) => name == own
      :resize(own, _, _, _, _) => name == own
      :close_next(now) => (old self).first_due(now) == name
    }
  }

  // Only a new draw or entry adds to the footprint, so the room for a close is already counted.
  claim (command is :open(_, _, _, _, _) | :register(_, _, _, _)) or @footprint == old @footprint

  // ## OPEN

  // A draw appears only by its own OPEN, with that command's key and terms, the plan as it stood,
  // and no entries.
  claim every name, found in @draws {
    if not (old @draws).has(name) {
      command is :open(opened, closes_at, admission, key, _)
        and opened == name
        and found.is_new(key, closes_at, admission, old @plan)
    }
  }

  // It reports the draw's own commitment, and nothing else of the key. A repeat is reported as one.
  claim if succeeds and command is :open(name, closes_at, _, key, _) {
    @draws.get(name) is some(found)
      and if (old @draws).has(name) {
        result == :already_opened(found.commitment())
      } else {
        result == :opened(name, closes_at, found.commitment())
          and found.commitment() == sha256.sha256(key)
      }
  }

  // ## REGISTER

  // An entry gets into a draw only by its own REGISTER, and only before the close.
  claim every name, was in old @draws {
    every id, entry in @draws[name].entries {
      if not was.entries.has(id) {
        command is :register(joined, sent, _, now)
          and joined == name
          and sent == entry
          and was.order is none
          and now < was.closes_at
      }
    }
  }

  // Nobody gets into a roll draw without that id's current code, or with years other than the
  // roll's.
  claim every name, was in old @draws {
    every id, entry in @draws[name].entries {
      if was.admission == :roll and not was.entries.has(id) {
        command is :register(_, _, some(code_hash), _)
          and (old @roll).vendors.get(id) is some(enrollment)
          and enrollment.code_hash == code_hash
          and enrollment.years == entry.years
      }
    }
  }

  // A vendor is told OK only before the close, and is then in the draw.
  claim if succeeds and command is :register(name, entry, _, now) {
    @draws.get(name) is some(found)
      and not found.is_closed()
      and now < found.closes_at
      and found.entries.get(entry.id) == entry
  }

  // It adds one row at the end and reports it, or adds none and reports a repeat.
  claim if succeeds and command is :register(name, entry, _, _) {
    before = (old @draws)[name].entries
    after = @draws[name].entries
    if before.has(entry.id) {
      after.entry_list() == before.entry_list() and result == :already_registered
    } else {
      after.entry_list() == before.entry_list() + [MapEntry { key: entry.id, value: entry }]
        and result == :registered(name, entry)
    }
  }

  // ## RESIZE

  // Nobody changes my entry without my current code, or once the window has closed.
  claim every name, was in old @draws {
    every id, entry in was.entries {
      if @draws[name].entries[id] != entry {
        command is :resize(own, vendor, _, code_hash, now)
          and own == name
          and vendor == id
          and was.admission == :roll
          and (old @roll).vendors.get(id)?.code_hash == code_hash
          and was.order is none
          and now < was.closes_at
      }
    }
  }

  // It sets its entry's size and reports both sizes, or changes nothing if they're the same.
  claim if succeeds and command is :resize(name, id, size, _, _) {
    (old @draws)[name].entries.get(id) is some(entry)
      and @draws[name].entries.get(id) == Entry { ..entry, size }
      and if entry.size == size {
        identical(self, old self) and result == :already_that_size
      } else {
        result == :resized(name, id, entry.size, size)
      }
  }

  // Each row of that draw is as it was, apart from that size.
  claim if succeeds and command is :resize(name, id, size, _, _) {
    @draws[name].entries.entry_list() == (old @draws)[name].entries.entry_list().map(row => {
      if row.key == id { MapEntry { key: id, value: Entry { ..row.value, size } } } else { row }
    })
  }

  // ## The close

  // A draw closes only when its time has come, and its order is then the one that the key gives.
  claim every name, found in @draws {
    if found.is_closed() and not ((old @draws).get(name) is some(was) and was.is_closed()) {
      command is :close_next(now) and now >= found.closes_at and found.is_drawn_fairly()
    }
  }

  // Each close finishes a draw that was open, so the timer gets through all those that are due.
  claim if succeeds and command is :close_next(now) {
    result is :closed(name, _, _)
      and (old self).first_due(now) == name
      and (old @draws).get(name) is some(was)
      and was.order is none
  }

  // The key that's reported, and so logged, is public by then.
  claim if succeeds and result is :closed(name, _, key) {
    @draws.get(name) is some(found) and found.revealed_key() == key
  }

  // ## ENROLL

  // Only an ENROLL changes the roll. It sets its own id's years and code, and touches no draw.
  claim command is :enroll(_, _) or identical(@roll, old @roll)
  claim if succeeds and command is :enroll(id, enrollment) {
    @roll.vendors.get(id) == enrollment
      and (every other: Name {
        other == id or @roll.vendors.get(other) == (old @roll).vendors.get(other)
      })
      and identical(@draws, old @draws)
      and result == :enrolled(id, enrollment.years)
  }

  // ## PITCH

  // Only a PITCH changes the plan. It sets or removes its own pitch, and touches no draw.
  claim command is :set_pitch(_, _) or identical(@plan, old @plan)
  claim if succeeds and command is :set_pitch(name, size) {
    @plan.is_after_setting(old @plan, name, size)
      and identical(@draws, old @draws)
      and result == if @plan == old @plan { :pitch_already_set } else { :pitch_set(name, size) }
  }

  // ## RELEASE and VACATE

  // My pitch stays mine until it's given up with my code, or by the organizer.
  claim every name, was in old @draws {
    every at, holder in was.allotment.holders {
      if holder is some(row) and @draws[name].allotment.holders[at] != row {
        (was.order else []).get(row) is some(placing) and match command {
          :release(own, id, code_hash) => own == name
            and id == placing.entry.id
            and (old @roll).vendors.get(id)?.code_hash == code_hash
          :vacate(own, id) => own == name and id == placing.entry.id
          else => false
        }
      }
    }
  }

  // Pitches change hands only at the close, which leaves nobody out, and by a RELEASE or a VACATE.
  claim if command is not :release(_, _, _) | :vacate(_, _) {
    every name, was in old @draws {
      identical(@draws[name].allotment, was.allotment)
        or (was.order is none
          and @draws[name].is_closed()
          and @draws[name].allotment.releases.is_empty())
    }
  }

  // Each of those takes its vendor out and passes on their pitch, or changes nothing if it's a
  // repeat.
  claim if succeeds and command is :release(name, id, _) | :vacate(name, id) {
    releaser = if command is :vacate(_, _) { Releaser.organizer } else { Releaser.vendor }
    was = (old @draws)[name]
    drawn = was.order else []
    drawn.find_where(placing => placing.entry.id == id) is some(row)
      and if was.allotment.releases.has(row) {
        identical(self, old self) and result == :already_released
      } else {
        @draws[name].allotment.is_after_release(
          was.allotment, was.plan.pitches, drawn, row, releaser,
        )
          and result is :released(told_name, told_id, told_releaser, _)
          and (told_name, told_id, told_releaser) == (name, id, releaser)
      }
  }

  match command {
    :open(name, closes_at, admission, key, now) => @open(name, closes_at, admission, key, now)
    :register(name, entry, code_hash, now) => @register(name, entry, code_hash, now)
    :resize(name, id, size, code_hash, now) => @resize(name, id, size, code_hash, now)
    :close_next(now) => @close_next(now)
    :enroll(id, enrollment) => @enroll(id, enrollment)
    :set_pitch(name, size) => @set_pitch(name, size)
    :release(name, id, code_hash) => @release(name, id, code_hash)
    :vacate(name, id) => @vacate(name, id)
  }
}

// An organizer whose reply was lost can ask again, and the draw keeps its first key and plan.
fn Market.open(
  edit self,
  name: Name,
  closes_at: Moment,
  admission: Admission,
  key: Key,
  now: Moment,
) -> Event {
  if @draws.get(name) is some(existing) {
    if existing.closes_at != closes_at or existing.admission != admission { fail Refusal.exists }
    return :already_opened(existing.commitment())
  }

  if closes_at <= now { fail Refusal.past }
  @add(name, Draw.new(key, closes_at, admission, @plan))
  :opened(name, closes_at, @draws[name].commitment())
}

fn Market.add(edit self, name: Name, take added: Draw) {
  require not @draws.has(name)

  proof footprint_fits(self)
  @footprint += added.footprint()
  @draws[name] = added
}

fn Market.register(
  edit self,
  name: Name,
  entry: Entry,
  code_hash: CodeHash?,
  now: Moment,
) -> Event {
  proof footprint_fits(self)
  vouched_years = @roll.vouched_years(entry.id, code_hash)
  edit found = @draws.get(name) else fail Refusal.missing
  if not found.register(entry, vouched_years, now) { return :already_registered }
  @footprint += draw.bytes_per_entry
  :registered(name, entry)
}

fn Market.resize(
  edit self,
  name: Name,
  id: Name,
  size: Meters,
  code_hash: CodeHash,
  now: Moment,
) -> Event {
  vouched_years = @roll.vouched_years(id, code_hash)
  edit found = @draws.get(name) else fail Refusal.missing
  old_size = found.resize(id, size, vouched_years, now)
  if size == old_size { :already_that_size } else { :resized(name, id, old_size, size) }
}

fn Market.close_next(edit self, now: Moment) -> Event {
  name = @next_to_close(now)
  key = @draws[name].close(now)
  :closed(name, @draws[name].entries.size, key)
}

fn Market.next_to_close(self, now: Moment) -> Name {
  claim succeeds == any _, found in @draws { found.order is none and now >= found.closes_at }
  claim if succeeds {
    @draws.get(result) is some(found) and found.is_due_to_close(now)
  }

  // It's the first that's due, so the choice says nothing of a key.
  claim if succeeds { @first_due(now) == result }

  for name, found in @draws {
    if found.is_due_to_close(now) { return name }
  }

  fail Refusal.early
}

fn Market.enroll(edit self, id: Name, enrollment: Enrollment) -> Event {
  @roll.enroll(id, enrollment)
  :enrolled(id, enrollment.years)
}

fn Market.set_pitch(edit self, name: Name, size: Meters?) -> Event {
  if @plan.set(name, size) { :pitch_set(name, size) } else { :pitch_already_set }
}

fn Market.release(edit self, name: Name, id: Name, code_hash: CodeHash) -> Event {
  vouched_years = @roll.vouched_years(id, code_hash)
  edit found = @draws.get(name) else fail Refusal.missing
  take_out(edit found, name, id, found.row_to_release(id, vouched_years), :vendor)
}

fn Market.vacate(edit self, name: Name, id: Name) -> Event {
  edit found = @draws.get(name) else fail Refusal.missing
  take_out(edit found, name, id, found.row_of(id), :organizer)
}

fn take_out(edit found: Draw, name: Name, id: Name, row: Size, releaser: Releaser) -> Event {
  proved require found.order is some(drawn) and row < drawn.size

  if found.allotment.releases.has(row) { return :already_released }
  :released(name, id, releaser, found.release(row, releaser))
}
