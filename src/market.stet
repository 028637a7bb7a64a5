// All of the market's draws, and the commands that change them. A restart runs the logged commands
// again, so each one carries the time and any random bytes that it needs.
import bytes { Bytes }
import ./draw { Commitment, Draw, Key }
import ./refusal { Refusal }
import ./terms { Name }

pub type Market { pub readonly draws: Map<Name, Draw> = Map() }

pub Market is Bytes

pub fn Market.new() -> Market { Market {} }

pub type Command = open(draw: Name, closes_at: Moment, key: Key, now: Moment)

pub Command is Bytes

// What a command did.
pub type Event =
  | opened(draw: Name, closes_at: Moment, commitment: Commitment)
  | already_opened(commitment: Commitment)

pub fn Market.execute(edit self, command: Command) -> Event fails Refusal {
  match command {
    :open(name, closes_at, key, now) => @open(name, closes_at, key, now)
  }
}

// An organizer whose reply was lost can ask again, and the draw keeps its first key.
fn Market.open(edit self, name: Name, closes_at: Moment, key: Key, now: Moment) -> Event {
  if @draws.get(name) is some(existing) {
    if existing.closes_at != closes_at { fail Refusal.exists }
    return :already_opened(existing.commitment())
  }

  if closes_at <= now { fail Refusal.past }
  @draws[name] = Draw.new(key, closes_at)
  :opened(name, closes_at, @draws[name].commitment())
}
