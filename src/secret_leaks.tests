// No screen gives away the true order. These tests play one day in two flocks that she can't tell
// apart, and compare their screens.
import random { Rng }
import ./day { Action, Day, Event, Turn }
import ./fixtures { random_outing }
import ./flock { Bird, PeckingOrder, Squabble }
import ./game { Game, secret_of, with_true_order }
import ./ink { Phrase }
import ./players { Player, key_for, page_down }
import ./replay
import ./tree { Perch }

// Returns the turns up to the first action that's refused.
fn turns(take today: Day, order: PeckingOrder, actions: [Action]) -> List<Turn> {
  var played = List<Turn>()
  for action in actions {
    played.push(today.play(order, action) catch _ { break })
  }

  played
}

// All that she may learn from a turn.
data Sighting { moves: List<(Bird, Perch)>, witnessed: List<Squabble> }

fn sightings(dawn: Day, order: PeckingOrder, actions: [Action]) -> List<Sighting> {
  turns(dawn, order, actions).map(turn => Sighting {
    moves: turn.hops().map(hop => (hop.bird, hop.to)),
    witnessed: turn.squabbles().filter(squabble => turn.seen_from.can_see(squabble.perch)),
  })
}

// Changes ranks and mates at random, and keeps each change that she wouldn't notice.
fn lookalike(
  dawn: Day,
  take order: PeckingOrder,
  actions: [Action],
  edit rng: Rng,
) -> PeckingOrder {
  seen = sightings(dawn, order, actions)
  for _ in 0..100 {
    [bird, other] = rng.sample(dawn.birds(), 2) else panic("a flock has several birds")
    var changed = copy order
    if rng.below(2) == 0 {
      changed.ladder.swap(rng.below(order.ladder.size), rng.below(order.ladder.size))
    } else {
      changed.pairs.retain(pair => [pair.0, pair.1].all(mate => mate != bird and mate != other))
      changed.pairs.push((bird, other))
    }

    if sightings(dawn, changed, actions) == seen { order = changed }
  }

  order
}

// Returns each event that goes another way under the second order, with what it is there.
fn differences(
  dawn: Day,
  first: PeckingOrder,
  second: PeckingOrder,
  actions: [Action],
) -> List<(Event, Event)> {
  ones = turns(dawn, first, actions).flat_map(turn => turn.events)
  others = turns(dawn, second, actions).flat_map(turn => turn.events)
  List.filled_by(ones.size, index => (ones[index], others[index])).filter(pair => pair.0 != pair.1)
}

// Returns the screen's rows with their colors, a beat after the key is typed.
fn colored_screen(edit player: Player, key: Str) -> List<Phrase> {
  player.session.advance(replay.beat)
  player.frame_after(key).runs()
}

type Twins { one: Player, other: Player }

fn Twins.press(edit self, key: Str) {
  expect colored_screen(edit @one, key) == colored_screen(edit @other, key)
  expect @one.app.log == @other.app.log  // Some of it may have scrolled off the screen.
}

// For a trick, this looks at the forecast of every choice, and then at each picture of the replay.
fn Twins.play(edit self, action: Action) {
  @press(key_for(action))
  if not action.is_trick() { return }

  :aiming(aim) = copy @one.app.mode else panic("the trick can be aimed")
  index = aim.choices.find(action) else panic("the trick is one of the choices")
  for _ in 0..aim.choices.size + index {
    for key in [page_down, "\t"] { @press(key) }
  }

  @press("\r")
  if @one.app.phase is :rehearsing { return }

  expect @one.app.mode is :replaying(_)
  while @one.app.mode is :replaying(_) { @press("") }
}

// Reads what the notebook has on each bird, moves the last one up, and then reads the rules.
fn Twins.browse(edit self) {
  @press("n")
  for _ in 0..@one.app.game.notebook.ladder.size { @press("j") }
  for key in [" ", "k", " ", page_down] { @press(key) }
  expect @one.app.mode is :writing(_)

  for key in ["n", "?"] { @press(key) }
  expect @one.app.mode is :reading_rules
  @press(" ")
}

// Rehearses the actions for as far as her guess allows them.
fn Twins.rehearse(edit self, actions: [Action]) {
  for key in ["p", "x"] { @press(key) }
  for action in actions {
    if @one.app.shown_day().refusal(action) is not none { break }
    @play(action)
  }

  expect @one.app.phase is :rehearsing
}

// Sorting may mark a step, so she takes those back. She hurries once, and watches the rest.
fn Twins.sort_and_carry_out(edit self) {
  @browse()
  while @one.app.rehearsal().refusal is not none { @press("u") }
  for key in ["r", "\x1b", "p", "g", "z"] { @press(key) }
  while @one.app.phase is :carrying_out(_) { @press("") }
  expect @one.app.phase is :playing and @one.app.game.day.turn > 0
}

// Plays the actions by their keys in both games, and compares the screens after every key.
fn expect_same_screens(one: Game, other: Game, actions: [Action]) {
  var twins = Twins { one: Player.at_rules(one), other: Player.at_rules(other) }
  for key in ["", " "] { twins.press(key) }
  for index, action in actions {
    if index == actions.size / 2 { twins.browse() }
    twins.play(action)
  }

  expect twins.one.app.game.day.turn == actions.size
  twins.browse()

  var undone = copy twins
  for _ in 0..=actions.size { undone.press("u") }

  // She roosts just twice, since the toucan's hint on the fourth day is meant to tell.
  for key in ["r", "r", "e"] { twins.press(key) }
}

// The same, but she rehearses the actions and then carries them out.
fn expect_same_rehearsals(one: Game, other: Game, actions: [Action]) {
  var twins = Twins { one: Player.at_rules(one), other: Player.at_rules(other) }
  twins.press(" ")
  twins.rehearse(actions)
  twins.sort_and_carry_out()
}

// Plays the actions in this game, and in one whose secret is as different as they allow. Returns
// the events that differed, all of them out of sight.
fn expect_no_leak(game: Game, actions: [Action], edit rng: Rng) -> List<(Event, Event)> {
  (dawn, truth) = (secret_of(game).dawn, secret_of(game).order)
  order = lookalike(dawn, truth, actions, edit rng)
  expect order != truth

  twin = with_true_order(game, order)
  expect_same_screens(game, twin, actions)
  expect_same_rehearsals(game, twin, actions)
  differences(dawn, truth, order, actions)
}

test "two orders give the same screens, if the moves and the witnessed results are the same" {
  set_time_limit(480s)
  var rng = random.new(0), hidden = List<(Event, Event)>()
  for number in 1..=5 {
    game = Game.new(1, number)
    for _ in 0..12 {
      actions = random_outing(game.day, secret_of(game).order, edit rng)
      hidden += expect_no_leak(game, actions, edit rng)
    }

    for _ in 0..3 {
      hidden += expect_no_leak(game, secret_of(game).solution, edit rng)
    }
  }

  // There was something to give away, in each kind of squabble that can be out of sight.
  expect hidden.any(pair => pair.0 is :bickered(_))
  expect hidden.any(pair => pair is (:hopped(one), :hopped(other)) and one.lost != other.lost)
  expect hidden.any(pair => pair is (:hopped(one), :hopped(other)) and one.won != other.won)
}

test "dusk gives nothing away" {
  var rng = random.new(0)
  expect not expect_no_leak(Game.new(1, 3), List.filled(60, Action.wait), edit rng).is_empty()
}
