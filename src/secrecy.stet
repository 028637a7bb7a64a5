// Proves that nothing gives away an open draw's key, apart from its commitment. Each proof compares
// two markets that differ only in that key. The last shows that no query gives away the roll's
// codes. Nothing calls this code.
import ./draw { Draw }
import ./market { Command, Event, Market }
import ./queries { Query, answer }
import ./refusal { Refusal }
import ./roll { Enrollment }
import ./terms { Admission, CodeHash, Entry, Key, Meters, Name }

// The markets are the same, except that while the draw named `hidden` is open, it may have any key.
pub spec fn differ_only_in_key(one: Market, other: Market, hidden: Name) -> Bool {
  one.draws.keys() == other.draws.keys()
    and identical(one.roll, other.roll)
    and identical(one.plan, other.plan)
    and every name, _ in one.draws { agree_on(one, other, hidden, name) }
}

spec fn agree_on(one: Market, other: Market, hidden: Name, name: Name) -> Bool {
  match (one.draws.get(name), other.draws.get(name)) {
    (some(a), some(b)) => identical(a, b) or (name == hidden and are_open_twins(a, b))
    (none, none) => true
    else => false
  }
}

// Both draws are open, and they're the same in all but their keys.
spec fn are_open_twins(a: Draw, b: Draw) -> Bool {
  a.order is none
    and b.order is none
    and a.closes_at == b.closes_at
    and a.admission == b.admission
    and identical(a.plan, b.plan)
    and identical(a.allotment, b.allotment)
    and identical(a.entries, b.entries)
}

// **Queries.** The key makes no difference to any answer about any draw, except its own STATUS.
pub proof fn queries_ignore_the_key(one: Market, other: Market, hidden: Name, query: Query) {
  require differ_only_in_key(one, other, hidden)
  require query != :about(hidden, :status)

  claim if answer(one, query) returns first {
    if answer(other, query) returns second { first == second }
  }
}

// **STATUS.** An open draw's own answers depend on its key only through the commitment.
pub proof fn open_draw_hides_its_key(one: Market, other: Market, name: Name, query: Query) {
  require (query is :about(asked, _) and asked == name)
    or (query is :more(rows) and rows.draw == name)
  require one.draws.get(name) is some(a)
    and other.draws.get(name) is some(b)
    and are_open_twins(a, b)
    and a.commitment() == b.commitment()

  claim if answer(one, query) returns first {
    if answer(other, query) returns second { first == second }
  }
}

// What the engine does with a command. A reply and a log line are made from this alone.
type Outcome = done(Event) | refused(Refusal)

fn outcome_of(edit state: Market, command: Command) -> Outcome {
  state.precheck(command) catch reason { return :refused(reason) }
  :done(state.execute(command) catch reason { return :refused(reason) })
}

// **REGISTER.** The key makes no difference to the reply, in this draw or any other, and isn't
// copied to where a later reply could show it.
pub fn registering_ignores_the_key(
  edit one: Market,
  edit other: Market,
  hidden: Name,
  name: Name,
  entry: Entry,
  code_hash: CodeHash?,
  now: Moment,
) -> ProofOnly<Bool> fails nothing {
  proved require differ_only_in_key(one, other, hidden)
  claim result

  prove agree_on(one, other, hidden, name)
  first = outcome_of(edit one, :register(name, entry, code_hash, now))
  second = outcome_of(edit other, :register(name, entry, code_hash, now))
  prove first == second
  prove one.draws.keys() == other.draws.keys()
  prove if first is :done(_) {
    one.draws[name].entries.entry_list() == other.draws[name].entries.entry_list()
  }

  prove if first is :done(_) {
    identical(one.draws[name].entries, other.draws[name].entries)
  }

  prove agree_on(one, other, hidden, name)
  prove every rest, _ in one.draws { rest == name or agree_on(one, other, hidden, rest) }
  proof_only(first == second and differ_only_in_key(one, other, hidden))
}

// **RESIZE.** The key makes no difference to the reply to a correction, and stays hidden after it.
pub fn resizing_ignores_the_key(
  edit one: Market,
  edit other: Market,
  hidden: Name,
  name: Name,
  id: Name,
  size: Meters,
  code_hash: CodeHash,
  now: Moment,
) -> ProofOnly<Bool> fails nothing {
  proved require differ_only_in_key(one, other, hidden)
  claim result

  proof maps_go_by_entries()
  prove agree_on(one, other, hidden, name)
  first = outcome_of(edit one, :resize(name, id, size, code_hash, now))
  second = outcome_of(edit other, :resize(name, id, size, code_hash, now))
  prove first == second
  prove one.draws.keys() == other.draws.keys()

  prove if first is :done(_) {
    identical(one.draws[name].entries, other.draws[name].entries)
  }

  prove every rest, _ in one.draws { rest == name or agree_on(one, other, hidden, rest) }
  proof_only(first == second and differ_only_in_key(one, other, hidden))
}

// **Closing.** Until the draw's own close, its key makes no difference to which draw closes or to
// what's reported, and stays hidden.
pub fn closing_ignores_the_key(
  edit one: Market,
  edit other: Market,
  hidden: Name,
  now: Moment,
) -> ProofOnly<Bool> fails nothing {
  proved require differ_only_in_key(one, other, hidden)
  claim result

  proof same_draw_is_due(one, other, hidden, now)
  first = outcome_of(edit one, :close_next(now))
  second = outcome_of(edit other, :close_next(now))
  if first is :done(:closed(name, _, _)) and name == hidden { return proof_only(true) }
  prove first == second
  prove one.draws.keys() == other.draws.keys()
  proof_only(first == second and differ_only_in_key(one, other, hidden))
}

// **OPEN.** The key makes no difference to the opening of another draw, and stays hidden after it.
// The draw's own OPEN may bring any key, and `Market.execute` claims that all it reports of that is
// the commitment.
pub fn opening_ignores_the_key(
  edit one: Market,
  edit other: Market,
  hidden: Name,
  name: Name,
  closes_at: Moment,
  admission: Admission,
  key: Key,
  other_key: Key,
  now: Moment,
) -> ProofOnly<Bool> fails nothing {
  proved require differ_only_in_key(one, other, hidden)
  proved require name == hidden or key == other_key
  claim result

  first = outcome_of(edit one, :open(name, closes_at, admission, key, now))
  second = outcome_of(edit other, :open(name, closes_at, admission, other_key, now))
  is_own = name == hidden and first is :done(_) and second is :done(_)
  prove first == second or is_own
  prove one.draws.keys() == other.draws.keys()
  proof_only((first == second or is_own) and differ_only_in_key(one, other, hidden))
}

// **ENROLL.** The key makes no difference to a change to the roll, and stays hidden after it.
pub fn enrolling_ignores_the_key(
  edit one: Market,
  edit other: Market,
  hidden: Name,
  id: Name,
  enrollment: Enrollment,
) -> ProofOnly<Bool> fails nothing {
  proved require differ_only_in_key(one, other, hidden)
  claim result

  first = outcome_of(edit one, :enroll(id, enrollment))
  second = outcome_of(edit other, :enroll(id, enrollment))
  proof_only(first == second and differ_only_in_key(one, other, hidden))
}

// **PITCH.** The key makes no difference to a change to the plan, and stays hidden after it.
pub fn planning_ignores_the_key(
  edit one: Market,
  edit other: Market,
  hidden: Name,
  name: Name,
  size: Meters?,
) -> ProofOnly<Bool> fails nothing {
  proved require differ_only_in_key(one, other, hidden)
  claim result

  first = outcome_of(edit one, :set_pitch(name, size))
  second = outcome_of(edit other, :set_pitch(name, size))
  prove first == second
  proof_only(first == second and differ_only_in_key(one, other, hidden))
}

// **RELEASE and VACATE.** The key makes no difference to taking a vendor out of this draw or any
// other, and stays hidden after it.
pub fn releasing_ignores_the_key(
  edit one: Market,
  edit other: Market,
  hidden: Name,
  command: Command,
) -> ProofOnly<Bool> fails nothing {
  proved require differ_only_in_key(one, other, hidden)
  proved require command is :release(_, _, _) | :vacate(_, _)
  claim result

  (:release(name, _, _) | :vacate(name, _)) = command else panic("it's one of those")
  prove agree_on(one, other, hidden, name)
  first = outcome_of(edit one, command)
  second = outcome_of(edit other, command)
  prove first == second
  prove one.draws.keys() == other.draws.keys()
  prove agree_on(one, other, hidden, name)
  prove every rest, _ in one.draws { rest == name or agree_on(one, other, hidden, rest) }
  proof_only(first == second and differ_only_in_key(one, other, hidden))
}

// **Memory.** The key makes no difference to the footprint, which decides who gets `ERR down`.
pub proof fn footprint_ignores_the_key(one: Market, other: Market, hidden: Name) {
  require differ_only_in_key(one, other, hidden)
  claim one.footprint == other.footprint
}

proof fn same_draw_is_due(one: Market, other: Market, hidden: Name, now: Moment) {
  require differ_only_in_key(one, other, hidden)
  claim one.first_due(now) == other.first_due(now)

  prove every at in 0..one.draws.size {
    one.draws.key_at(at) == other.draws.key_at(at)
      and one.draws.values()[at].closes_at == other.draws.values()[at].closes_at
      and (one.draws.values()[at].order is none) == (other.draws.values()[at].order is none)
  }
}

// **Codes.** The roll makes no difference to the answer to any query.
pub proof fn queries_ignore_the_roll(one: Market, other: Market, query: Query) {
  require identical(one.draws, other.draws), identical(one.plan, other.plan)

  claim if answer(one, query) returns first {
    if answer(other, query) returns second { first == second }
  }
}
