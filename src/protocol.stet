// Parses a line into a request. README.md describes the protocol.
import sha256
import time
import ./queries { Query }
import ./refusal { Refusal }
import ./roll { Enrollment }
import ./terms { Admission, Code, CodeHash, Entry, Meters, Name, Years }

pub type Request =
  | open(draw: Name, closes_at: Moment, admission: Admission, token: Text)
  | register(draw: Name, entry: Entry, code_hash: CodeHash?)
  | resize(draw: Name, id: Name, size: Meters, code_hash: CodeHash)
  | enroll(id: Name, enrollment: Enrollment, token: Text)
  | set_pitch(name: Name, size: Meters?, token: Text)
  | release(draw: Name, id: Name, code_hash: CodeHash)
  | vacate(draw: Name, id: Name, token: Text)
  | query(Query)

// These are the words of the request, as README.md gives them.
pub spec fn spells(words: [[u8]], request: Request) -> Bool {
  match request {
    :open(draw, closes_at, admission, token) => words is [verb, name, at, secret_word, ..]
      and verb == "OPEN"
      and name == draw.bytes
      and time.parse(at) == closes_at
      and secret_word == token.bytes
      and match admission {
        :anyone => words.size == 4
        :roll => words.size == 5 and words[4] == "roll"
      }
    :register(draw, entry, code_hash) => words is [verb, name, id, size, years, ..]
      and verb == "REGISTER"
      and name == draw.bytes
      and id == entry.id.bytes
      and size.parse_digits(10) == entry.size
      and years.parse_digits(10) == entry.years
      and match code_hash {
        none => words.size == 5
        some(hash) => words.size == 6 and is_code_for(words[5], hash)
      }
    :resize(draw, vendor, meters, code_hash) => words is [verb, name, id, size, code]
      and verb == "RESIZE"
      and name == draw.bytes
      and id == vendor.bytes
      and size.parse_digits(10) == meters
      and is_code_for(code, code_hash)
    :enroll(id, enrollment, token) => words is [verb, name, years, code, secret_word]
      and verb == "ENROLL"
      and name == id.bytes
      and years.parse_digits(10) == enrollment.years
      and is_code_for(code, enrollment.code_hash)
      and secret_word == token.bytes
    :set_pitch(pitch, meters, token) => words is [verb, name, size, secret_word]
      and verb == "PITCH"
      and name == pitch.bytes
      and size.parse_digits(10) == (meters else 0)
      and secret_word == token.bytes
    :release(draw, vendor, code_hash) => words is [verb, name, id, code]
      and verb == "RELEASE"
      and name == draw.bytes
      and id == vendor.bytes
      and is_code_for(code, code_hash)
    :vacate(draw, vendor, token) => words is [verb, name, id, secret_word]
      and verb == "VACATE"
      and name == draw.bytes
      and id == vendor.bytes
      and secret_word == token.bytes
    :query(:plan) => words is [verb] and verb == "PLAN"
    :query(:about(draw, :result(vendor))) =>
      words is [verb, name, id] and verb == "RESULT" and name == draw.bytes and id == vendor.bytes
    :query(:about(draw, topic)) => words is [verb, name] and name == draw.bytes and match topic {
      :status => verb == "STATUS"
      :entries => verb == "ENTRIES"
      :key => verb == "KEY"
      :order => verb == "ORDER"
      :pitches => verb == "PITCHES"
      :waiting => verb == "WAITING"
      :releases => verb == "RELEASES"
      :result(_) => false
    }
    :query(:more(_)) => false  // Only the server chooses rows.
  }
}

spec fn is_code_for(word: [u8], code_hash: CodeHash) -> Bool {
  16 <= word.size <= 32
    and (every byte in word { byte is 'a'..='z' | '0'..='9' | '-' })
    and sha256.sha256_of(word) == code_hash
}

spec fn begins_with_command(words: [[u8]]) -> Bool {
  words is [verb, ..]
    and (verb == "OPEN"
      or verb == "REGISTER"
      or verb == "RESIZE"
      or verb == "ENROLL"
      or verb == "PITCH"
      or verb == "RELEASE"
      or verb == "VACATE"
      or verb == "PLAN"
      or verb == "STATUS"
      or verb == "ENTRIES"
      or verb == "KEY"
      or verb == "ORDER"
      or verb == "PITCHES"
      or verb == "WAITING"
      or verb == "RELEASES"
      or verb == "RESULT")
}

pub fn parse(line: [u8]) -> Request fails Refusal {
  // A request says what its line says.
  claim if succeeds { spells(line.word_list(), result) }

  // No valid line is refused.
  claim if fails {
    every request: Request { not spells(line.word_list(), request) }
  }

  // Only a line that isn't a command is `unknown`, which cuts the client off.
  claim if fails reason {
    reason == if begins_with_command(line.word_list()) { :bad } else { :unknown }
  }

  match line.words().list() {
    ["OPEN", draw, closes_at, token] =>
      :open(parse_name(draw), parse_time(closes_at), :anyone, parse_text(token))
    ["OPEN", draw, closes_at, token, "roll"] =>
      :open(parse_name(draw), parse_time(closes_at), :roll, parse_text(token))
    ["REGISTER", draw, id, size, years] =>
      :register(parse_name(draw), parse_entry(id, size, years), none)
    ["REGISTER", draw, id, size, years, code] =>
      :register(parse_name(draw), parse_entry(id, size, years), parse_code(code))
    ["RESIZE", draw, id, size, code] =>
      :resize(parse_name(draw), parse_name(id), parse_meters(size), parse_code(code))
    ["ENROLL", id, years, code, token] => :enroll(
      parse_name(id),
      Enrollment { years: parse_years(years), code_hash: parse_code(code) },
      parse_text(token),
    )
    ["PITCH", name, size, token] =>
      :set_pitch(parse_name(name), parse_pitch_size(size), parse_text(token))
    ["RELEASE", draw, id, code] => :release(parse_name(draw), parse_name(id), parse_code(code))
    ["VACATE", draw, id, token] => :vacate(parse_name(draw), parse_name(id), parse_text(token))
    ["PLAN"] => :query(:plan)
    ["STATUS", draw] => :query(:about(parse_name(draw), :status))
    ["ENTRIES", draw] => :query(:about(parse_name(draw), :entries))
    ["KEY", draw] => :query(:about(parse_name(draw), :key))
    ["ORDER", draw] => :query(:about(parse_name(draw), :order))
    ["PITCHES", draw] => :query(:about(parse_name(draw), :pitches))
    ["WAITING", draw] => :query(:about(parse_name(draw), :waiting))
    ["RELEASES", draw] => :query(:about(parse_name(draw), :releases))
    ["RESULT", draw, id] => :query(:about(parse_name(draw), :result(parse_name(id))))
    [verb, ..] if is_verb(verb) => fail Refusal.bad
    else => fail Refusal.unknown
  }
}

fn is_verb(word: [u8]) -> Bool {
  word is "OPEN" | "REGISTER" | "RESIZE" | "ENROLL" | "PITCH" | "RELEASE" | "VACATE" | "PLAN"
    | "STATUS" | "ENTRIES" | "KEY" | "ORDER" | "PITCHES" | "WAITING" | "RELEASES" | "RESULT"
}

fn parse_entry(id: [u8], size: [u8], years: [u8]) -> Entry {
  Entry { id: parse_name(id), size: parse_meters(size), years: parse_years(years) }
}

fn parse_meters(word: [u8]) -> Meters { Meters.of(parse_number(word)) else fail Refusal.bad }

// A size of 0 removes the pitch.
fn parse_pitch_size(word: [u8]) -> Meters? {
  if parse_number(word) == 0 { none } else { parse_meters(word) }
}

fn parse_years(word: [u8]) -> Years { Years.of(parse_number(word)) else fail Refusal.bad }

fn parse_code(word: [u8]) -> CodeHash {
  code = Code.of(parse_text(word)) else fail Refusal.bad
  sha256.sha256(code.bytes)
}

fn parse_text(word: [u8]) -> Str { word.utf8() else fail Refusal.bad }

fn parse_name(word: [u8]) -> Name { Name.of(parse_text(word)) else fail Refusal.bad }

fn parse_number(word: [u8]) -> Int { word.parse_digits(10) else fail Refusal.bad }

fn parse_time(word: [u8]) -> Moment { time.parse(word) else fail Refusal.bad }
