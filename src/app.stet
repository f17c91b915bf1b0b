// The state of the interface, and how she plays a turn and moves on from a day. Each other thing
// that she can do has a part of its own.
part aiming, app_spec, carrying_out, pencil, plan_editing, taking_back

import ./day { Action, Day, Refusal }
import ./event_log { EventLog }
import ./game { Game }
import ./puzzle
import ./rehearsal { Rehearsal }
import ./replay { Replay }
import ./running_plan { RunningPlan }

// What's open on the screen.
pub type Mode = reading_rules | nothing_open | aiming(Aim) | writing(Pencil) | replaying(Replay)

// Whether her actions are real, imagined or taken from her plan. She can aim, write or read the
// rules in a rehearsal too.
pub type Phase = playing | rehearsing | carrying_out(RunningPlan)

pub type App {
  pub readonly game: Game,
  pub mode: Mode = :reading_rules,
  pub readonly phase: Phase = :playing,
  pub readonly plan: List<Action> = [],
  pub readonly log: EventLog,
  pub notice: Text = "",  // what came of the last key, or why her plan stopped
}
  // The log never runs ahead of the real day.
  claim @log.ends_by(@game.day.turn)
  // Until she wins, she stays in her tree and keeps her notes.
  claim every method {
    if not (old @game).day.is_won() {
      @game.tree_number == old @game.tree_number
        and every outcome in old @game.notebook.results { @game.notebook.results.has(outcome) }
    }
  }
  // Only carrying out her plan lets a rehearsal touch the real day.
  claim every pub method except [carry_out] {
    if old @phase is :rehearsing {
      @game.differs_only_in_ladder(old @game)
        and @log == old @log
        and @phase is not :carrying_out(_)
    }
  }

pub fn App.new(take game: Game) -> App { App { log: EventLog.at_dawn(game), game } }

// Returns the day that she sees and acts in, which in a rehearsal is the imagined one.
pub fn App.shown_day(self) -> Day {
  if @phase is :rehearsing { @rehearsal().day() } else { @game.day }
}

pub fn App.play(edit self, action: Action) {
  claim if old @phase is :playing { identical(@game, game_after(old @game, action)) }

  // A real turn only adds to the log, and marks the new entries as its own.
  claim if old @phase is :playing and (old @game.day).refusal(action) is none {
    @log.follows_on_from(old @log, old @game.day.turn + 1)
      and @game.kept == old @game.kept + [game.KeptTurn { before: old @game.day, action }]
      and @phase is :playing
      and @plan == old @plan
  }

  @mode = :nothing_open
  if @phase is :rehearsing { @add_step(action) } else { @take_turn(action) }
}

fn App.take_turn(edit self, action: Action) {
  claim identical(@game, game_after(old @game, action))

  before = @game.day
  turn = @game.play(action) catch refusal {
    @notice = refusal.message
    return
  }

  @log.record(@game.day, turn)
  if action.is_trick() { @mode = :replaying(Replay.new(before, turn)) }
}

pub fn App.advance_replay(edit self) {
  :replaying(current) = @mode else return
  if current.events_left() == 0 {
    @finish_showing()
  } else {
    @mode = :replaying(current.advanced())
  }
}

// Goes on to the next tree if she has cracked the nut, or else to another day in this one.
pub fn App.move_on(edit self) {
  if @phase is :rehearsing {
    @notice = "You can't roost while you rehearse. Press p to go back to the real day."
    return
  }

  if @game.day.is_won() {
    @game = Game.new(@game.seed, puzzle.tree_after(@game.tree_number))
    @plan = []
  } else {
    @game.start_next_day()
  }

  @log = EventLog.at_dawn(@game)
}
