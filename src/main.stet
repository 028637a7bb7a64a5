// lottery --listen HOST:PORT [--data DIR] [--daily-limit N]
//
// Draws an order of market vendors that anyone can check. README.md describes the protocol.
// ORGANIZER_TOKEN holds the token that lets a client act as the organizer.
import cli
import net
import runtime
import system
import server/auth_throttle
import server/config
import server/listener
import server/rate
import server/state_machine
import ./engine { Engine }
import ./organizer_token
import ./protocol
import ./secrecy
import ./talk
import ./tries { DailyLimit, Tries, TriesByAddress }

// Every command goes through `engine.execute`, so the rules about that function cover them all.
claim never uses state_machine.execute except [engine.execute]
claim never uses state_machine.call_all except [state_machine.execute, state_machine.look_up]

// Each byte of a draw's key comes from the system's random source, asked during that very request.
claim before engine.execute(command) inside talk.respond, engine.close_due_draws {
  if command is :open(_, _, _, key, _) {
    any Random.bytes(_) returned random { random == key }
  }
}

// Apart from a close, the market changes only as the request's own line asks. The organizer's
// commands also take the token.
claim before engine.execute(command) inside talk.respond, engine.close_due_draws {
  match command {
    :open(name, closes_at, admission, _, _) => any protocol.parse(_) returned request {
      request is :open(asked, asked_time, asked_admission, token)
        and asked == name
        and asked_time == closes_at
        and asked_admission == admission
        and auth_throttle.verify_token_text(_, token, _) returned :valid(_)
    }
    :register(name, entry, code_hash, _) => any protocol.parse(_) returned request {
      request == :register(name, entry, code_hash)
    }
    :resize(name, id, size, code_hash, _) => any protocol.parse(_) returned request {
      request == :resize(name, id, size, code_hash)
    }
    :enroll(id, enrollment) => any protocol.parse(_) returned request {
      request is :enroll(asked, asked_enrollment, token)
        and asked == id
        and asked_enrollment == enrollment
        and auth_throttle.verify_token_text(_, token, _) returned :valid(_)
    }
    :set_pitch(name, size) => any protocol.parse(_) returned request {
      request is :set_pitch(asked, asked_size, token)
        and asked == name
        and asked_size == size
        and auth_throttle.verify_token_text(_, token, _) returned :valid(_)
    }
    :release(name, id, code_hash) => any protocol.parse(_) returned request {
      request == :release(name, id, code_hash)
    }
    :vacate(name, id) => any protocol.parse(_) returned request {
      request is :vacate(asked, asked_id, token)
        and asked == name
        and asked_id == id
        and auth_throttle.verify_token_text(_, token, _) returned :valid(_)
    }
    :close_next(_) => true
  }
}

// The library's tables of addresses don't go by the memory limit, so no line may add to them. Its
// check of a token counts only those of under 16 bytes.
claim never uses rate.Rates except [auth_throttle.verify_token_text]
claim before auth_throttle.verify_token_text(_, token, _) inside talk.respond { token.size >= 16 }

// That line is the one that the client has just sent.
claim before protocol.parse(line) inside talk.handle_connection {
  last listener.Connection.read_line returned received and received == line
}

// The time that a command carries is the clock's, so nobody can backdate an entry or hurry a close.
claim before engine.execute(command) inside talk.respond, engine.close_due_draws {
  match command {
    :open(_, _, _, _, now) | :register(_, _, _, now) | :close_next(now) => Clock.now returned now
    :resize(_, _, _, _, now) => Clock.now returned now
    :enroll(_, _) | :set_pitch(_, _) | :release(_, _, _) | :vacate(_, _) => true
  }
}

data Options is cli.Cli {
  listen: net.Address,              // where clients connect
  data: cli.File?,                  // the folder that holds the draws (data by default)
  daily_limit: DailyLimit = 1_000,  // REGISTERs, RESIZEs and RELEASEs per address in 24 hours
}

fn serve(address: net.Address, organizer: config.Tokens) {
  has_listened = listener.serve(
    address.host,
    address.port,
    talk.options,
    port => Console.line("listening on {address.line_with_port(port)}"),
    connection => talk.handle_connection(edit connection, organizer),
    talk.send_goodbye,
    background: engine.close_draws_on_time,
  )
  if not has_listened { fail config.exit_error(1, "can't listen") }
}

pub fn main() {
  system.private_file_modes()  // The saved data has the keys of the draws that are still open.
  options = cli.read<Options>("lottery")
  organizer = organizer_token.read()
  by_address = TriesByAddress.new(options.daily_limit, runtime.read(:memory_limit))
  folder: Path = options.data?.path() else "data"
  with Engine = state_machine.new(), Tries = take by_address {
    engine.run(folder, () => serve(options.listen, organizer))
  }
}
