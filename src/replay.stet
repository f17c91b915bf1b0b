// Shows a trick's chain one event at a time. The game has already played the whole turn.
import ./day { Day, Event, Turn }
import ./scene { Scene }

pub const beat = 700ms

pub data Replay { before: Day, turn: Turn, shown: Size = 1 }

pub fn Replay.events_left(self) -> Size { @turn.events.size - @shown }

pub fn Replay.scene(self) -> Scene {
  var picture = Scene { ..Scene.of(@before), shows_quarrel: false }
  for event in @turn.events[..@shown] {
    match event {
      :dropped(perch) => picture.scrap = perch
      :crowded(bird) => picture.flapping = bird
      :hopped(hop) => {
        picture.perches[hop.bird] = hop.to
        picture.flapping = hop.ousted()
        picture.scrap = none
      }
      :bumped(_, to) | :chased(_, to) => picture.you = to
      :bickered(_) | :begged(_) | :cracked(_) => {}
    }
  }

  picture
}
