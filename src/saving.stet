// How the market is written to the disk: each command in the log, and all of it in a snapshot.
part of market

import bytes { Bytes }
import server/state_machine

// ## The log

pub Command is Bytes

// A command as it's written to the disk. A saved case can't be given more values, so a draw's
// admission and a vendor's code are told by cases of their own.
pub type SavedCommand =
  | open(draw: Name, closes_at: Moment, key: Key, now: Moment)
  | open_for_roll(draw: Name, closes_at: Moment, key: Key, now: Moment)
  | register(draw: Name, entry: Entry, now: Moment)
  | register_with_code(draw: Name, entry: Entry, code_hash: CodeHash, now: Moment)
  | close_next(now: Moment)
  | enroll(id: Name, enrollment: Enrollment)
  | set_pitch(name: Name, size: Meters?)
  | release(draw: Name, id: Name, code_hash: CodeHash)
  | vacate(draw: Name, id: Name)
  | resize(draw: Name, id: Name, size: Meters, code_hash: CodeHash, now: Moment)

pub Command is StandIn {
  fn stand_in(self) -> SavedCommand {
    match self {
      :open(name, closes_at, :anyone, key, now) => :open(name, closes_at, key, now)
      :open(name, closes_at, :roll, key, now) => :open_for_roll(name, closes_at, key, now)
      :register(name, entry, none, now) => :register(name, entry, now)
      :register(name, entry, some(code_hash), now) =>
        :register_with_code(name, entry, code_hash, now)
      :close_next(now) => :close_next(now)
      :enroll(id, enrollment) => :enroll(id, enrollment)
      :set_pitch(name, size) => :set_pitch(name, size)
      :release(name, id, code_hash) => :release(name, id, code_hash)
      :vacate(name, id) => :vacate(name, id)
      :resize(name, id, size, code_hash, now) => :resize(name, id, size, code_hash, now)
    }
  }

  fn from_stand_in(take saved: SavedCommand) -> Command? {
    match saved {
      :open(name, closes_at, key, now) => :open(name, closes_at, :anyone, key, now)
      :open_for_roll(name, closes_at, key, now) => :open(name, closes_at, :roll, key, now)
      :register(name, entry, now) => :register(name, entry, none, now)
      :register_with_code(name, entry, code_hash, now) => :register(name, entry, code_hash, now)
      :close_next(now) => :close_next(now)
      :enroll(id, enrollment) => :enroll(id, enrollment)
      :set_pitch(name, size) => :set_pitch(name, size)
      :release(name, id, code_hash) => :release(name, id, code_hash)
      :vacate(name, id) => :vacate(name, id)
      :resize(name, id, size, code_hash, now) => :resize(name, id, size, code_hash, now)
    }
  }
}

// So a restart runs the very commands that were saved.
pub proof fn saved_commands_read_back(command: Command) {
  claim Command.from_stand_in(command.stand_in()) == command
}

// ## Snapshots

// A snapshot has the roll, the plan and each draw in turn. Each is saved as the pieces of its
// bytes, and then a row that says what they were.
pub type SavedRow = piece(List<u8>) | roll | plan | draw(Name)

pub SavedRow is Bytes

// The engine reads each row back before it trusts a snapshot. If memory is too short for that, it
// ends the server, so a row has to be far smaller than a draw.
const piece_size = 4 << 10

// Don't give Market a line for Bytes too, or the engine would save it whole.
pub Market is state_machine.InRows {
  Row = SavedRow

  fn each_row(self, save: fn(take SavedRow)) {
    save_in_pieces(bytes.encode(@roll), :roll, save)
    save_in_pieces(bytes.encode(@plan), :plan, save)
    for name, found in @draws { save_in_pieces(bytes.encode(found), :draw(name), save) }
  }

  fn restore(edit self, row: SavedRow) {
    match row {
      :piece(piece) => @pieces.extend(piece)
      :roll => @roll = take_saved<Roll>(edit @pieces)
      :plan => @plan = take_saved<Plan>(edit @pieces)
      :draw(name) => @restore_draw(name, take_saved<Draw>(edit @pieces))
    }
  }

  fn restore_whole(edit self, saved: [u8]) -> Bool {
    whole = bytes.try_decode<WholeMarket>(saved) else return false
    @roll = take whole.roll
    @plan = take whole.plan
    for (name, found) in (take whole.draws).into_list() { @restore_draw(name, found) }
    true
  }
}

fn Market.restore_draw(edit self, name: Name, take saved: Draw) {
  saved.free_spare_room()
  @add(name, saved)
}

fn save_in_pieces(encoded: [u8], last_row: SavedRow, save: fn(take SavedRow)) {
  for piece in encoded.chunks(piece_size) { save(:piece(copy piece)) }
  save(last_row)
}

fn take_saved<T: Bytes<bytes.Anywhere> + Owned>(edit pieces: List<u8>) -> T {
  bytes.try_decode<T>(replace(edit pieces, [])) else panic("the snapshot can't be read")
}

// The snapshot of an earlier build, which saved the market whole.
pub data WholeMarket {
  draws: Map<Name, Draw> = Map(),
  roll: Roll = Roll.new(),
  plan: Plan = Plan.new(),
}

pub WholeMarket is Bytes
