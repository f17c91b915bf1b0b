// Taking back a real turn, or in a rehearsal the plan's last step.
part of app

pub fn App.undo(edit self) {
  claim @log.is_rewound_from(old @log, @game.day.turn)

  if @phase is :rehearsing { @remove_last_step() } else { @take_back_turn() }
}

fn App.take_back_turn(edit self) {
  @game.take_back() catch refusal {
    @notice = refusal.message
    return
  }

  @log.rewind_to(@game.day)
  @notice = "You take back a turn."
}
