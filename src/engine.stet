// Keeps the market on disk. Commands run one at a time, and each is saved before it's answered.
import codec
import error
import logging
import runtime
import tasks
import time
import server/state_machine
import ./draw { Handover }
import ./market { Command, Event, Market }
import ./memory
import ./queries { Answer, Page, Query }
import ./refusal { Refusal }
import ./terms { Name }

pub shared port Engine = state_machine.Machine<Market, Command, Query, Event, Refusal, Answer>

// Loads the market from `folder`, and keeps it there while `serve` runs. If this doesn't fail,
// another build can start on what it leaves.
pub fn run(folder: Path, serve: concurrent fn() fails error.Error) {
  // The engine is told that a close goes ahead when memory is short.
  claim before state_machine.run<Market, Command, Query, Event>(_, _, _, config) {
    config.may_grow is some(is_refused) and every now: Moment { not is_refused(:close_next(now)) }
  }

  room = memory.room_for_draws(runtime.read(:memory_limit))
  state_machine.run(
    Engine,
    folder,
    Market.new,
    state_machine.Config<Command> { may_grow: memory.is_refused_when_full },
    execute: Market.execute,
    look_up: queries.answer,
    serve: () => {
      serve()
      save_last_snapshot()
      fail snapshot_already_saved()
    },
    precheck: (state, command) => {
      state.precheck(command)
      memory.check_room(state, command, room)
    },
  ) catch error.Error { cause: :already_done, source: :app, .. } {}
}

// When `serve` returns, the engine writes a last snapshot, which would repeat the one that was just
// saved and double the time of a stop. It skips that only if `serve` fails. (Its setting for no
// snapshot would also let another build run this one's logged commands.) So a stop that went well
// ends with this error, which `run` catches by its cause.
fn snapshot_already_saved() -> error.Error {
  error.failed("the last snapshot has been saved", :already_done, :app)
}

// Another build starts only from a snapshot. The engine's own last one won't do, since it gives up
// on a slow disk, and only logs a failure.
fn save_last_snapshot() {
  if state_machine.snapshot_now(Engine) { return }

  // This is logged here, since the engine may fail with an error of its own as it ends.
  logging.error("the data isn't ready for another build, though nothing is lost")
  fail error.other("mend the disk, and then start this build again and stop it with SIGTERM")
}

// Reads only what's on disk, so a crash can't take back what a client was told.
pub fn look_up(take query: Query) -> Page {
  claim if succeeds { has_answered(old query, :page(result)) }

  match take state_machine.look_up(Engine, query) {
    :page(page) => page
    :refused(reason) => fail reason
  }
}

spec fn has_answered(query: Query, answer: Answer) -> Bool {
  state_machine.look_up<Market, Command, Query, Event, Refusal, Answer>(_, query) returned answer
}

// Runs a command, and logs what it did once that's on disk.
pub fn execute(take command: Command) -> Event {
  // It runs this command and no other, and passes on what the market reported.
  claim before state_machine.execute<Market, Command, Query, Event>(_, sent) { sent == old command }
  claim if succeeds { has_reported(result) and log(result) called }

  // That report is all that's logged. The command may hold a key.
  claim before log(logged) { has_reported(logged) }
  claim never uses Log except [log, state_machine.execute]

  // The engine saves a command even if its caller is canceled, as it is by a shutdown. So a command
  // that has begun is waited for, or it would go unlogged, and none begins after the cancel.
  if tasks.is_canceled() { fail error.unavailable("the server is stopping") }
  event = tasks.uncanceled(forever, () => state_machine.execute(Engine, command))
  log(event)
  event
}

spec fn has_reported(event: Event) -> Bool {
  state_machine.execute<Market, Command, Query, Event> returned event
}

// Closes each draw within a second of its time. Entries are refused from the time itself.
pub fn close_draws_on_time() {
  loop {
    close_due_draws() catch e {
      if tasks.is_canceled() { return }
      logging.error("can't close a draw, and will try again", [("reason", "{e}")])
    }

    if tasks.sleep(1s) is not :woke { return }
  }
}

fn close_due_draws() {
  loop {
    _ = execute(:close_next(Clock.now())) catch Refusal(:early) { return }
  }
}

fn log(event: Event) {
  match event {
    :opened(draw, closes_at, commitment) => logging.info("opened", [
      ("draw", "{draw}"),
      ("closes_at", "{time.format(closes_at)}"),
      ("commitment", "{codec.hex(commitment)}"),
    ])
    :registered(draw, entry) => logging.info("registered", [
      ("draw", "{draw}"),
      ("id", "{entry.id}"),
      ("size", "{entry.size}"),
      ("years", "{entry.years}"),
    ])
    :resized(draw, id, old_size, new_size) => logging.info("resized", [
      ("draw", "{draw}"),
      ("id", "{id}"),
      ("old_size", "{old_size}"),
      ("new_size", "{new_size}"),
    ])
    :closed(draw, entry_count, key) => {
      logging.info("closed", [("draw", "{draw}"), ("entries", "{entry_count}")])
      logging.info("key revealed", [("draw", "{draw}"), ("key", "{codec.hex(key)}")])
    }
    :enrolled(id, years) => logging.info("enrolled", [("id", "{id}"), ("years", "{years}")])
    :pitch_set(name, some(size)) =>
      logging.info("pitch set", [("pitch", "{name}"), ("size", "{size}")])
    :pitch_set(name, none) => logging.info("pitch removed", [("pitch", "{name}")])
    :released(draw, id, releaser, handover) => {
      logging.info("released", [("draw", "{draw}"), ("id", "{id}"), ("by", "{releaser.name}")])
      if handover is some(passed) { log_handover(draw, passed) }
    }
    :already_opened(_) | :already_registered | :already_that_size => {}
    :pitch_already_set | :already_released => {}
  }
}

fn log_handover(draw: Name, handover: Handover) {
  pitch = handover.pitch
  if handover.heir is some(id) {
    logging.info("pitch passed on", [("draw", "{draw}"), ("pitch", "{pitch}"), ("id", "{id}")])
  } else {
    logging.info("pitch left free", [("draw", "{draw}"), ("pitch", "{pitch}")])
  }
}
