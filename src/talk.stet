// Handles one connection: it reads each line, carries out the request, and sends the reply.
import codec
import error
import logging
import net
import server/auth_throttle
import server/config
import server/listener
import ./engine
import ./market { Command, Event }
import ./organizer_token
import ./protocol
import ./queries { Page, Query }
import ./refusal { Refusal }
import ./terms { Key }
import ./tries { Tries }

const max_line_size = 512

pub const options: listener.Options = listener.Options {
  idle_timeout: 5m,
  request_read_timeout: 30s,
  shutdown_timeout: 4s,
  files_per_connection: 0,
  // A client that sends many requests and reads nothing holds up to 155 KB, in requests that are
  // waiting, replies that are held back and a page of a list.
  memory_per_connection: 160 << 10,
}

pub fn handle_connection(edit connection: listener.Connection, organizer: config.Tokens) {
  loop {
    connection.mark_idle()  // A shutdown doesn't wait for a connection that is between requests.
    line = connection.read_line(max_line_size)
    respond(edit connection, line, organizer) catch e {
      reason = match e {
        Refusal(:down) => down_because("the draws have filled their half of the memory limit")
        error.Error(failure) => down_because("a request failed", [("reason", "{failure}")])
        Refusal(reason) => reason
        listener.EndReason(reason) => fail reason
      }

      connection.send("ERR {reason.name}\n")
      if reason.ends_connection() { return }
    }
  }
}

// The client is told only that the server is down, so the log says why.
fn down_because(message: LogLine, fields: [(LogLine, LogLine)] = []) -> Refusal {
  logging.error(message, fields)
  :down
}

fn respond(edit connection: listener.Connection, line: [u8], organizer: config.Tokens) {
  // The client is only sent what the engine answered to this request. So an OK follows the save,
  // and a new key, which is made here, isn't sent back.
  claim before listener.Connection.send(_, sent) {
    (any engine.execute(_) returned event { is_reply_to(event, sent) })
      or (any engine.look_up(_) returned page { sent == page.text.bytes })
  }

  // A query is asked just as the client wrote it.
  claim before send_pages(_, query) {
    any protocol.parse(_) returned request { request == :query(query) }
  }

  // Nothing else is looked up, so it can't be answered with some other page.
  claim never uses engine.look_up except [send_pages]

  // A request that doesn't fail gets a reply.
  claim if succeeds { listener.Connection.send called }

  // Apart from a failure, there's no other way for a new key to reach the client or the log.
  claim never uses Console
  claim never uses network.io except [
    listener.Connection.send,
    listener.Connection.flush,
    listener.Connection.source,
    auth_throttle.verify_token_text,
  ]
  claim never uses Log except [
    engine.execute,
    send_pages,
    listener.Connection.send,
    auth_throttle.verify_token_text,
  ]

  command: Command = match protocol.parse(line) {
    :query(query) => return send_pages(edit connection, query)
    :open(draw, closes_at, admission, token) => {
      organizer_token.check(connection, token, organizer)
      :open(draw, closes_at, admission, new_key(), Clock.now())
    }
    :register(draw, entry, code_hash) => {
      check_limit(connection)
      :register(draw, entry, code_hash, Clock.now())
    }
    :resize(draw, id, size, code_hash) => {
      check_limit(connection)
      :resize(draw, id, size, code_hash, Clock.now())
    }
    :enroll(id, enrollment, token) => {
      organizer_token.check(connection, token, organizer)
      :enroll(id, enrollment)
    }
    :set_pitch(name, size, token) => {
      organizer_token.check(connection, token, organizer)
      :set_pitch(name, size)
    }
    :release(draw, id, code_hash) => {
      check_limit(connection)
      :release(draw, id, code_hash)
    }
    :vacate(draw, id, token) => {
      organizer_token.check(connection, token, organizer)
      :vacate(draw, id)
    }
  }

  connection.send(reply_to(engine.execute(command)))
}

fn send_pages(edit connection: listener.Connection, query: Query) {
  // It asks for the query, and then for the page that each one names.
  claim before engine.look_up(asked) {
    if engine.look_up called {
      last engine.look_up returned page and page.next is some(rows) and asked == :more(rows)
    } else {
      asked == query
    }
  }

  // It sends each page once, before it asks for the next, and goes on to the last.
  claim before engine.look_up(_) {
    listener.Connection.send.calls.size == engine.look_up.calls.size
  }

  claim before listener.Connection.send(_, sent) {
    listener.Connection.send.calls.size + 1 == engine.look_up.calls.size
      and last engine.look_up returned page
      and sent == page.text.bytes
  }

  claim if succeeds {
    listener.Connection.send.calls.size == engine.look_up.calls.size
      and last engine.look_up returned page
      and page.next is none
  }

  var wanted = copy query
  loop {
    // A client that doesn't read then holds one large page, and not a backlog of replies as well.
    if wanted.is_long() { connection.flush() }

    page = fetch(wanted)
    connection.send(page.text)
    wanted = :more(take page.next else return)
  }
}

fn fetch(take query: Query) -> Page {
  if query is not :more(_) { return engine.look_up(query) }

  // An error's line could pass for a row here, so the connection is reset instead.
  engine.look_up(query) catch e {
    logging.error("a list was cut short", [("reason", "{e}")])
    fail listener.EndReason.aborted
  }
}

// Anyone may send REGISTER, RESIZE or RELEASE, so each address is held to a pace that keeps it from
// filling a draw at once, or guessing at many codes.
fn check_limit(connection: listener.Connection) {
  if not Tries.spend(connection.source(), Clock.monotonic()) { fail Refusal.limit }
}

// The server makes the key, so that the organizer can't pick one that favors a friend.
fn new_key() -> Key {
  random = Random.bytes(16)
  var key: Key = [0; 16]
  key.copy_from(random)
  key
}

spec fn is_reply_to(event: Event, sent: [u8]) -> Bool {
  match event {
    :opened(_, _, commitment) | :already_opened(commitment) =>
      sent == "OK {codec.hex(commitment)}\n".bytes
    :registered(_, _) | :already_registered | :enrolled(_, _) => sent == "OK\n".bytes
    :resized(_, _, _, _) | :already_that_size => sent == "OK\n".bytes
    :pitch_set(_, _) | :pitch_already_set => sent == "OK\n".bytes
    :released(_, _, _, _) | :already_released => sent == "OK\n".bytes
    :closed(_, _, _) => false
  }
}

fn reply_to(event: Event) -> Text {
  match event {
    :opened(_, _, commitment) | :already_opened(commitment) => "OK {codec.hex(commitment)}\n"
    :registered(_, _) | :already_registered | :enrolled(_, _) => "OK\n"
    :resized(_, _, _, _) | :already_that_size => "OK\n"
    :pitch_set(_, _) | :pitch_already_set => "OK\n"
    :released(_, _, _, _) | :already_released => "OK\n"
    :closed(_, _, _) => panic("only the timer closes a draw")
  }
}

pub fn send_goodbye(socket: net.Conn, reason: listener.EndReason) {
  match reason {
    :full => _ = Net.write(socket, "ERR busy\n")
    :too_long => _ = Net.write(socket, "ERR too_long\n")
    :draining | :idle | :stopped(_) | :closed | :aborted => {}
  }
}
