// Choosing which bird to crowd, or where to drop a scrap.
part of app

// The tricks that she's choosing among.
pub type Aim { choices: List<Action>, index: Size = 0 } where index < choices.size

pub fn Aim.chosen(self) -> Action { @choices[@index] }

pub fn Aim.moved_by(self, step: Int) -> Aim {
  Aim { ..self, index: (@index + step).floor_mod(@choices.size) }
}

pub fn App.aim_crowd(edit self) {
  today = @shown_day()
  @aim(today.possible_crowds(), if today.tricks.crowds == 0 { :no_nerve } else { :not_neighbor })
}

pub fn App.aim_scrap(edit self) {
  today = @shown_day()
  @aim(today.possible_scraps(), if today.tricks.scraps == 0 { :no_scraps } else { :nobody_tempted })
}

fn App.aim(edit self, take choices: List<Action>, if_empty: Refusal) {
  if @shown_day().is_over() {
    @notice = Refusal.day_over.message
  } else if choices.is_empty() {
    @notice = if_empty.message
  } else {
    @mode = :aiming(Aim { choices })
  }
}
