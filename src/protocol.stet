// Parses a line into a request. README.md describes the protocol.
import time
import ./refusal { Refusal }
import ./terms { Name }

pub type Request = open(draw: Name, closes_at: Moment, token: Text)

pub fn parse(line: [u8]) -> Request fails Refusal {
  text = line.utf8() else fail Refusal.unknown
  match text.words().list() {
    ["OPEN", draw, closes_at, token] => :open(parse_name(draw), parse_time(closes_at), token)
    ["OPEN", ..] => fail Refusal.bad
    else => fail Refusal.unknown
  }
}

fn parse_name(word: Str) -> Name { Name.of(word) else fail Refusal.bad }

fn parse_time(word: Str) -> Moment { time.parse(word) else fail Refusal.bad }
