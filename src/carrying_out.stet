// Playing her plan in the real day, a step at a time.
part of app

pub fn App.carry_out(edit self) {
  // An empty plan or a marked step is refused. Any other starts on the rehearsal that she sees.
  claim if old @plan.is_empty() or (old self).rehearsal().refusal is not none {
    identical(self, App { ..old self, notice: @notice })
  } else {
    App.take_next_step.calls.size == 1
  }

  claim before App.take_next_step(app) {
    app.phase == :carrying_out(RunningPlan { rehearsed: (old self).rehearsal() })
      and identical(app.game, old @game)
  }

  rehearsed = @rehearsal()
  if @plan.is_empty() {
    @notice = no_steps
  } else if rehearsed.refusal is not none {
    @notice = "You can't carry out a plan that has a marked step."
  } else {
    @phase = :carrying_out(RunningPlan { rehearsed })
    @take_next_step()
  }
}

pub fn App.is_between_steps(self) -> Bool { @phase is :carrying_out(_) and @mode is :nothing_open }

pub fn App.take_next_step(edit self) {
  // It plays only the plan's next step, as typing it would, and only if all has gone as rehearsed.
  claim if old @phase is :carrying_out(current)
      and current.progress(old @game.day) is :next_step(step) {
    advanced = RunningPlan { ..current, steps_done: current.steps_done + 1 }
    identical(@game, game_after(old @game, step))
      and (@phase is :playing or @phase == :carrying_out(advanced))
  } else {
    identical(@game, old @game)
  }

  :carrying_out(current) = @phase else return
  if current.progress(@game.day) is :next_step(step) {
    @phase = :carrying_out(RunningPlan { ..current, steps_done: current.steps_done + 1 })
    @take_turn(step)
  }

  if @mode is not :replaying(_) { @finish_showing() }
}

// Skips the rest of a chain, and any steps of her plan up to the next chain.
pub fn App.hurry(edit self) {
  @finish_showing()
  while @is_between_steps() { @take_next_step() }
}

// A plan only ends once its latest step has been shown.
fn App.finish_showing(edit self) {
  // It ends at a difference or after its last step, and is only emptied if nothing differs.
  claim if old @phase is :carrying_out(current) {
    match current.progress(@game.day) {
      :next_step(_) => @phase == old @phase and @plan == old @plan
      :went_differently => @phase is :playing and @plan == old @plan
      :finished => @phase is :playing and @plan.is_empty()
    }
  }

  @mode = :nothing_open
  :carrying_out(current) = @phase else return
  match current.progress(@game.day) {
    :next_step(_) => return
    :went_differently => @notice = "Step {current.steps_done} didn't go as you rehearsed."
    :finished => @plan = []
  }

  @phase = :playing
}
