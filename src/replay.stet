// Shows a trick's chain one event at a time. The game has already played the whole turn.
import ./day { Day, Event, Turn }
import ./scene { Scene }
import ./tree { Perch }

pub const beat = 700ms

// The turn has squabbles that she couldn't see, so it's kept from the view.
pub type Replay { before: Day, turn: Turn, shown: Size = 1 }

pub fn Replay.new(take before: Day, take turn: Turn) -> Replay { Replay { before, turn } }

pub fn Replay.events_left(self) -> Size { @turn.events.size - @shown }

pub fn Replay.advanced(self) -> Replay { Replay { ..self, shown: @shown + 1 } }

pub fn Replay.scene(self) -> Scene {
  var picture = Scene { ..Scene.of(@before), shows_quarrel: false }
  for event in @turn.events[..@shown] { picture = after(picture, event) }
  picture
}

fn after(take picture: Scene, event: Event) -> Scene {
  match event {
    :dropped(perch) => picture.scrap = perch
    :crowded(bird) => picture.flapping = bird
    :hopped(hop) => {
      picture.perches[hop.bird] = hop.to
      picture.flapping = hop.ousted()
      picture.scrap = none
    }
    :bumped(_, to) | :chased(_, to) => picture.you = to
    :bickered(_) | :begged(_) | :cracked(_) => {}
  }

  picture
}

// What an event does to the picture doesn't depend on any squabble that's out of sight.
pub proof fn shows_only_what_she_saw(picture: Scene, seen_from: Perch, event: Event, other: Event) {
  require event.looks_like(other, seen_from)
  claim if after(picture, event) returns shown { identical(shown, after(picture, other)) }
}
