// Starting and leaving a rehearsal, and changing the steps of her plan.
part of app

const no_steps = "Your plan has no steps."

// This is played afresh at each call, so it always follows the day and her ladder.
pub fn App.rehearsal(self) -> Rehearsal { Rehearsal.new(@game.day, @game.notebook, @plan) }

pub fn App.start_rehearsal(edit self) {
  claim identical(self, App { ..old self, phase: @phase, notice: @notice })

  if @game.day.is_over() { @notice = Refusal.day_over.message } else { @phase = :rehearsing }
}

pub fn App.end_rehearsal(edit self) {
  @phase = :playing
  @mode = :nothing_open
}

fn App.add_step(edit self, step: Action) {
  @plan = @rehearsal().followed_by(step) catch refusal {
    @notice = refusal.message
    return
  }
}

fn App.remove_last_step(edit self) {
  if @plan.pop() is none { @notice = no_steps }
}

pub fn App.clear_plan(edit self) { @plan = [] }
