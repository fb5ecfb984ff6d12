import shading { vec2 }
import ./field { lifted_to }
import ./grid { Spot }
import ./round { round_on, tick }

const hover = Touch { at: vec2(60, 10), is_pressed: false }
const press = Touch { at: vec2(60, 10), is_pressed: true }

pub fn game_on(take round: Round) -> Game { Game { round } }

fn Game.hold(edit self, touch: Touch?, seconds: Int) {
  for _ in 0..seconds * 60 { @step(touch, tick) }
}

fn Game.play_to_hospital(edit self) {
  @obey(:toggle_autopilot)
  while not @round.has_arrived() { @step(none, tick) }
}

test "the autopilot starts after ten seconds, and a press takes over for good" {
  var game = Game()
  game.hold(hover, 9)
  expect not game.is_on_autopilot()
  game.hold(hover, 2)
  expect game.is_on_autopilot()
  game.step(press, tick)
  game.hold(none, 12)
  expect not game.is_on_autopilot()
}

test "a press that takes over in the middle of a haul grabs where it lands" {
  var game = Game()
  game.obey(:toggle_autopilot)
  while not game.round.hand.is_closed { game.step(none, tick) }
  game.obey(:press(press.at))
  game.step(press, tick)
  expect game.round.hand.at == press.at
}

test "a press that's still held takes over again at once, and grabs under the pointer" {
  var game = Game()
  game.hold(press, 1)
  game.obey(:toggle_autopilot)
  game.step(Touch { at: vec2(100, 10), is_pressed: true }, tick)
  expect not game.is_on_autopilot() and not game.was_helped
  expect game.round.hand.is_closed and game.round.hand.at == vec2(100, 10)
}

test "after any order, the autopilot no longer starts by itself" {
  orders: List<Order> = each(
    [:begin(:market)],
    [:sound_siren],
    [:sound_horn],
    [:press(press.at)],
    [:steer(:east)],
    [:toggle_autopilot, :toggle_autopilot],
  )
  var game = Game()
  for order in orders { game.obey(order) }
  game.hold(none, 25)
  expect not game.is_on_autopilot() and not game.was_helped
}

test "the autopilot goes on to the next district" {
  set_time_limit(2m)
  var game = Game()
  game.play_to_hospital()
  game.hold(none, 5)
  expect game.round.district == :market
  game.hold(none, 2)
  expect game.round.district == :park and game.is_on_autopilot() and not game.round.has_arrived()
}

test "a person may stay at the hospital, and the clock has stopped" {
  set_time_limit(2m)
  var game = Game()
  game.play_to_hospital()
  clock = game.round.clock
  game.hold(press, 8)
  expect game.round.has_arrived() and game.round.clock == clock
}

test "starting over brings a different crowd, and resets the clock" {
  var game = Game()
  game.hold(press, 1)
  game.obey(:begin(:market))
  expect game.round.clock == 0
  expect game.round.crowd.field.gaps() != Game().round.crowd.field.gaps()
}

test "a round that the autopilot has driven counts as helped, and the next begins afresh" {
  var game = Game()
  game.obey(:toggle_autopilot)
  game.hold(none, 1)
  game.hold(press, 1)
  expect game.was_helped
  game.obey(:begin(:park))
  game.hold(press, 1)
  expect not game.was_helped
}

test "steering takes over from the autopilot, and the round still counts as helped" {
  var game = Game()
  game.obey(:toggle_autopilot)
  game.hold(none, 3)
  game.obey(:steer(:north))
  game.hold(none, 1)
  expect not game.is_on_autopilot() and game.was_helped and not game.round.hand.is_closed
  expect game.round.crowd.field.heading == :north
}

test "a haul goes on through a change of heading, and the next round begins heading ahead" {
  var game = Game()
  game.hold(press, 1)
  game.obey(:steer(:south))
  game.hold(Touch { at: vec2(100, 10), is_pressed: true }, 1)
  expect (game.round.hand.at.x - 72).abs() < 0.01 and game.round.crowd.field.heading == :south
  game.obey(:begin(:market))
  expect game.round.crowd.field.heading == :east
}

test "after arrival, steering doesn't even stop the autopilot" {
  set_time_limit(2m)
  var game = Game()
  game.play_to_hospital()
  heading = game.round.crowd.field.heading
  game.obey(:steer(heading.opposite()))
  expect game.is_on_autopilot() and game.round.crowd.field.heading == heading
}

test "the autopilot steers before it sounds the siren" {
  var game = Game()
  game.hold(press, 9)
  game.obey(:steer(:west))
  game.obey(:toggle_autopilot)
  game.step(none, tick)
  expect game.round.crowd.field.heading == :east and game.round.siren.center == vec2(15, 36)
}

test "the autopilot takes over at the pond, heading back, and brings the ambulance round it" {
  set_time_limit(2m)
  at_pond = lifted_to(Spot { x: 49, y: 34 }, Round(:park, each(1..=3)).crowd.field)
  var game = game_on(round_on(at_pond, district: :park))
  game.obey(:steer(:west))
  game.play_to_hospital()
  expect game.was_helped and game.round.clock < 240
}

test "a haul goes on through the horn, and the next round begins with it ready" {
  var game = Game()
  game.obey(:steer(:south))
  game.hold(press, 1)
  game.obey(:sound_horn)
  game.hold(Touch { at: vec2(100, 10), is_pressed: true }, 1)
  expect (game.round.hand.at.x - 72).abs() < 0.01 and game.round.crowd.field.heading == :south
  expect not game.round.can_sound_horn()
  game.obey(:begin(:market))
  expect game.round.can_sound_horn()
}

test "the autopilot never sounds the horn, and drives on when a person does" {
  var game = Game()
  game.obey(:toggle_autopilot)
  game.hold(none, 10)
  expect game.round.horn.recharge.age > 10
  game.obey(:sound_horn)
  game.hold(none, 1)
  expect game.is_on_autopilot() and not game.round.can_sound_horn()
}

// ## An autopilot that started by itself

fn left_alone() -> Game {
  var game = Game()
  game.hold(none, 11)
  expect game.is_on_autopilot() and game.was_helped
  game
}

test "a round that the player begins stops a self-started autopilot, and isn't helped" {
  var game = left_alone()
  game.obey(:begin(:market))
  game.hold(none, 15)
  expect not game.is_on_autopilot() and not game.was_helped and game.round.clock == 0
}

test "an autopilot that the player switched on drives the new round, even if it once started itself" {
  (start, presses) = each((Game(), 1), (left_alone(), 2))
  var game = copy start
  for _ in 0..presses { game.obey(:toggle_autopilot) }
  game.obey(:begin(:market))
  game.hold(none, 1)
  expect game.is_on_autopilot() and game.was_helped
}

test "a round that's only taken over from a self-started autopilot still counts as helped" {
  var game = left_alone()
  game.obey(:press(press.at))
  game.hold(press, 1)
  expect not game.is_on_autopilot() and game.was_helped
}
