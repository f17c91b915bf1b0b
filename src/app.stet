// The state of the interface, and what the player can do to it.
import ./day { Action, Day, Refusal }
import ./event_log { EventLog }
import ./game { Game }
import ./puzzle
import ./rehearsal { Rehearsal }
import ./replay { Replay }
import ./running_plan { RunningPlan }

const no_steps = "Your plan has no steps."

// The tricks that she's choosing among.
pub type Aim { choices: List<Action>, index: Size = 0 } where index < choices.size

pub fn Aim.chosen(self) -> Action { @choices[@index] }

pub fn Aim.moved_by(self, step: Int) -> Aim {
  Aim { ..self, index: (@index + step).floor_mod(@choices.size) }
}

// Her place on the notebook's ladder, and whether she has picked up that bird to move it.
pub data Pencil { rung: Size = 0, is_carrying: Bool = false }

pub type Mode = reading_rules | nothing_open | aiming(Aim) | writing(Pencil) | replaying(Replay)

// Whether her actions are real, imagined or taken from her plan. She can aim, write or read the
// rules in a rehearsal too.
pub type Phase = playing | rehearsing | carrying_out(RunningPlan)

pub type App {
  pub readonly game: Game,
  pub mode: Mode = :reading_rules,
  pub readonly phase: Phase = :playing,
  pub readonly plan: List<Action> = [],
  pub readonly log: EventLog,
  pub notice: Text = "",  // what came of the last key, or why her plan stopped
}
  // The log never runs ahead of the real day.
  claim @log.ends_by(@game.day.turn)
  // Until she wins, she stays in her tree and keeps her notes.
  claim every method {
    if not (old @game).day.is_won() {
      @game.tree_number == old @game.tree_number
        and every outcome in old @game.notebook.results { @game.notebook.results.has(outcome) }
    }
  }
  // Only carrying out her plan lets a rehearsal touch the real day.
  claim every pub method except [carry_out] {
    if old @phase is :rehearsing {
      @game.differs_only_in_ladder(old @game)
        and @log == old @log
        and @phase is not :carrying_out(_)
    }
  }

pub fn App.new(take game: Game) -> App { App { log: EventLog.at_dawn(game), game } }

// This is played afresh at each call, so it always follows the day and her ladder.
pub fn App.rehearsal(self) -> Rehearsal { Rehearsal.new(@game.day, @game.notebook, @plan) }

// Returns the day that she sees and acts in, which in a rehearsal is the imagined one.
pub fn App.shown_day(self) -> Day {
  if @phase is :rehearsing { @rehearsal().day() } else { @game.day }
}

pub fn App.aim_crowd(edit self) {
  today = @shown_day()
  @aim(today.possible_crowds(), if today.tricks.crowds == 0 { :no_nerve } else { :not_neighbor })
}

pub fn App.aim_scrap(edit self) {
  today = @shown_day()
  @aim(today.possible_scraps(), if today.tricks.scraps == 0 { :no_scraps } else { :nobody_tempted })
}

fn App.aim(edit self, take choices: List<Action>, if_empty: Refusal) {
  if @shown_day().is_over() {
    @notice = Refusal.day_over.message
  } else if choices.is_empty() {
    @notice = if_empty.message
  } else {
    @mode = :aiming(Aim { choices })
  }
}

// The claims use this to say that a typed action and a step of her plan do the same.
fn game_after(take game: Game, action: Action) -> Game {
  _ = game.play(action) catch _ { return game }
  game
}

pub fn App.play(edit self, action: Action) {
  claim if old @phase is :playing { identical(@game, game_after(old @game, action)) }

  // A real turn only adds to the log, and marks the new entries as its own.
  claim if old @phase is :playing and (old @game.day).refusal(action) is none {
    @log.follows_on_from(old @log, old @game.day.turn + 1)
      and @game.kept == old @game.kept + [game.KeptTurn { before: old @game.day, action }]
      and @phase is :playing
      and @plan == old @plan
  }

  @mode = :nothing_open
  if @phase is :rehearsing { @add_step(action) } else { @take_turn(action) }
}

fn App.take_turn(edit self, action: Action) {
  claim identical(@game, game_after(old @game, action))

  before = @game.day
  turn = @game.play(action) catch refusal {
    @notice = refusal.message
    return
  }

  @log.record(@game.day, turn)
  if action.is_trick() { @mode = :replaying(Replay.new(before, turn)) }
}

pub fn App.undo(edit self) {
  claim @log.is_rewound_from(old @log, @game.day.turn)

  if @phase is :rehearsing { @remove_last_step() } else { @take_back_turn() }
}

fn App.take_back_turn(edit self) {
  @game.take_back() catch refusal {
    @notice = refusal.message
    return
  }

  @log.rewind_to(@game.day)
  @notice = "You take back a turn."
}

// Nothing calls this. It states that `undo` reverses any real turn but the one that opens the nut.
pub fn undo_reverses_a_turn(before: App, action: Action) -> Bool {
  claim result

  if before.phase is not :playing or before.game.day.refusal(action) is not none { return true }

  var app = copy before
  app.play(action)
  played = copy app
  app.undo()
  prove if not played.game.day.is_won() { app.log == before.log } by {
    event_log.rewinding_undoes_a_turn(before.log, played.log, app.log, before.game.day.turn)
  }

  expected = if played.game.day.is_won() { played } else { before }
  (app.game.day, app.game.kept) == (expected.game.day, expected.game.kept)
    and app.log == expected.log
    and app.game.notebook == played.game.notebook
    and app.plan == before.plan
}

pub fn App.advance_replay(edit self) {
  :replaying(current) = @mode else return
  if current.events_left() == 0 {
    @finish_showing()
  } else {
    @mode = :replaying(current.advanced())
  }
}

// Skips the rest of a chain, and any steps of her plan up to the next chain.
pub fn App.hurry(edit self) {
  @finish_showing()
  while @is_between_steps() { @take_next_step() }
}

pub fn App.start_rehearsal(edit self) {
  claim identical(self, App { ..old self, phase: @phase, notice: @notice })

  if @game.day.is_over() { @notice = Refusal.day_over.message } else { @phase = :rehearsing }
}

pub fn App.end_rehearsal(edit self) {
  @phase = :playing
  @mode = :nothing_open
}

fn App.add_step(edit self, step: Action) {
  @plan = @rehearsal().followed_by(step) catch refusal {
    @notice = refusal.message
    return
  }
}

fn App.remove_last_step(edit self) {
  if @plan.pop() is none { @notice = no_steps }
}

pub fn App.clear_plan(edit self) { @plan = [] }

pub fn App.carry_out(edit self) {
  // An empty plan or a marked step is refused. Any other starts on the rehearsal that she sees.
  claim if old @plan.is_empty() or (old self).rehearsal().refusal is not none {
    identical(self, App { ..old self, notice: @notice })
  } else {
    App.take_next_step.calls.size == 1
  }

  claim before App.take_next_step(app) {
    app.phase == :carrying_out(RunningPlan { rehearsed: (old self).rehearsal() })
      and identical(app.game, old @game)
  }

  rehearsed = @rehearsal()
  if @plan.is_empty() {
    @notice = no_steps
  } else if rehearsed.refusal is not none {
    @notice = "You can't carry out a plan that has a marked step."
  } else {
    @phase = :carrying_out(RunningPlan { rehearsed })
    @take_next_step()
  }
}

pub fn App.is_between_steps(self) -> Bool { @phase is :carrying_out(_) and @mode is :nothing_open }

pub fn App.take_next_step(edit self) {
  // It plays only the plan's next step, as typing it would, and only if all has gone as rehearsed.
  claim if old @phase is :carrying_out(current)
      and current.progress(old @game.day) is :next_step(step) {
    advanced = RunningPlan { ..current, steps_done: current.steps_done + 1 }
    identical(@game, game_after(old @game, step))
      and (@phase is :playing or @phase == :carrying_out(advanced))
  } else {
    identical(@game, old @game)
  }

  :carrying_out(current) = @phase else return
  if current.progress(@game.day) is :next_step(step) {
    @phase = :carrying_out(RunningPlan { ..current, steps_done: current.steps_done + 1 })
    @take_turn(step)
  }

  if @mode is not :replaying(_) { @finish_showing() }
}

// A plan only ends once its latest step has been shown.
fn App.finish_showing(edit self) {
  // It ends at a difference or after its last step, and is only emptied if nothing differs.
  claim if old @phase is :carrying_out(current) {
    match current.progress(@game.day) {
      :next_step(_) => @phase == old @phase and @plan == old @plan
      :went_differently => @phase is :playing and @plan == old @plan
      :finished => @phase is :playing and @plan.is_empty()
    }
  }

  @mode = :nothing_open
  :carrying_out(current) = @phase else return
  match current.progress(@game.day) {
    :next_step(_) => return
    :went_differently => @notice = "Step {current.steps_done} didn't go as you rehearsed."
    :finished => @plan = []
  }

  @phase = :playing
}

pub fn App.move_pencil(edit self, pencil: Pencil, step: Int) {
  rung = pencil.rung + step
  if not 0 <= rung < @game.notebook.ladder.size { return }

  if pencil.is_carrying { @game.swap_rungs(pencil.rung, rung) }
  @mode = :writing(Pencil { ..pencil, rung })
}

// Goes on to the next tree if she has cracked the nut, or else to another day in this one.
pub fn App.move_on(edit self) {
  if @phase is :rehearsing {
    @notice = "You can't roost while you rehearse. Press p to go back to the real day."
    return
  }

  if @game.day.is_won() {
    @game = Game.new(@game.seed, puzzle.tree_after(@game.tree_number))
    @plan = []
  } else {
    @game.start_next_day()
  }

  @log = EventLog.at_dawn(@game)
}
