// Sorting the notebook's ladder.
part of app

// Her place on the notebook's ladder, and whether she has picked up that bird to move it.
pub data Pencil { rung: Size = 0, is_carrying: Bool = false }

pub fn App.move_pencil(edit self, pencil: Pencil, step: Int) {
  rung = pencil.rung + step
  if not 0 <= rung < @game.notebook.ladder.size { return }

  if pencil.is_carrying { @game.swap_rungs(pencil.rung, rung) }
  @mode = :writing(Pencil { ..pencil, rung })
}
