// One round after another, and whose hand is on the crowd.
import shading { Vec2 }
import ./autopilot { Autopilot }
import ./crowd { Crowd }
import ./district { District }
import ./grid { Heading }
import ./hand { Touch, approach, trailing_speed }
import ./round { Round }

// The autopilot starts by itself if nobody has pressed or given an order by this time, and it moves
// on to the next district this long after it arrives.
const seconds_before_autopilot: F32 = 10
const seconds_at_hospital: F32 = 6

// The autopilot shows what the hand can do before it turns to the siren.
const seconds_before_siren: F64 = 8

// `press` says where each press on the crowd lands, since it may have moved on or be over by the
// next step.
pub type Order =
  | begin(District)
  | steer(Heading)
  | sound_siren
  | sound_horn
  | toggle_autopilot
  | press(at: Vec2)

// It's `undecided` from when the page opens until the first press or order, or until the autopilot
// has waited long enough. Meanwhile the player's pointer still jiggles the crowd.
type Driver = undecided(waited: F32) | player | autopilot(Autopilot)

// `was_helped` says whether the autopilot has driven any of this round. `has_asked_for_help` says
// whether the player has ever switched the autopilot on, and `has_chosen_round` whether they've
// ever begun a round.
pub type Game {
  pub readonly round: Round,
  pub readonly was_helped: Bool = false,
  rounds_begun: Int = 1,
  driver: Driver = :undecided(0),
  has_asked_for_help: Bool = false,
  has_chosen_round: ProofOnly<Bool> = proof_only(false),
}
  // Once the player has begun a round, they get no help that they didn't ask for.
  claim if @has_chosen_round and not @has_asked_for_help { not @was_helped and @driver is :player }
  // Until another round begins, the rules hold for the autopilot as they do for a person.
  claim every method {
    @rounds_begun > old @rounds_begun or @round.follows(old @round)
  }
  // What counts as another round really is one, so no progress outlives the help that made it.
  claim every method { @rounds_begun == old @rounds_begun or @round.is_fresh() }
  // Once the wait for the autopilot is over, it never begins again.
  claim every method {
    if old @driver is not :undecided(_) { @driver is not :undecided(_) }
  }
  // Once the autopilot has steered, the round counts as helped until another begins.
  claim every pub method {
    if old @was_helped or Autopilot.steer called {
      @was_helped or @rounds_begun > old @rounds_begun
    }
  }

pub fn Game.new() -> Game { Game { round: Round(:market, 1) } }

pub fn Game.is_on_autopilot(self) -> Bool { @driver is :autopilot(_) }

pub fn Game.obey(edit self, order: Order) {
  // Only beginning again touches the round's clock, or whether it counts as helped.
  claim if order is :begin(district) {
    @round.district == district and @round.is_fresh() and not @was_helped
  } else {
    @round.follows(old @round)
      and identical(@round.clock, old @round.clock)
      and @was_helped == old @was_helped
  }

  claim @has_chosen_round == (old @has_chosen_round or order is :begin(_))
  claim @has_asked_for_help
    == (old @has_asked_for_help or (order is :toggle_autopilot and not old @is_on_autopilot()))

  claim @driver is not :undecided(_)
  claim @is_on_autopilot() == match order {
    :toggle_autopilot => not old @is_on_autopilot()
    :begin(_) => old @is_on_autopilot() and @has_asked_for_help
    :press(_) => false
    :steer(_) => old @is_on_autopilot() and old @round.has_arrived()
    else => old @is_on_autopilot()
  }

  // A haul begins where its press landed, whatever the hand held before.
  claim if order is :press(landing) { @round.hand.is_closed and identical(@round.hand.at, landing) }

  // Steering sets the heading until the ambulance arrives, and never drops a haul.
  claim if order is :steer(heading) {
    identical(@round.hand, old @round.hand)
      and (@round.crowd.field.heading == heading or old @round.has_arrived())
  }

  // The siren never drops a haul either.
  claim if order is :sound_siren { identical(@round.hand, old @round.hand) }

  // The horn sounds for no other order, and doesn't steer, drop a haul or use up the siren.
  claim (Round.sound_horn called) == (order is :sound_horn)
  claim if order is :sound_horn {
    identical(@round.hand, old @round.hand)
      and identical(@round.siren, old @round.siren)
      and @round.crowd.field.heading == old @round.crowd.field.heading
  }

  @choose_driver_for_order(order)
  match order {
    :begin(district) => {
      @begin(district)
      @has_chosen_round = proof_only(true)
    }
    :steer(heading) => @round.steer(heading)
    :sound_siren => @round.sound_siren()
    :sound_horn => @round.sound_horn()
    :toggle_autopilot => {}
    :press(landing) => @round.press(landing)
  }
}

// Whoever was driving goes on, and the autopilot plans afresh for the new field.
fn Game.begin(edit self, district: District) {
  @rounds_begun += 1
  @round = Round(district, @rounds_begun)
  @was_helped = false
  if edit @driver is :autopilot(pilot) { pilot = Autopilot(@round.crowd.field) }
}

// Settles who is driving, and then has them play the round for these seconds. `touch` is the
// player's.
pub fn Game.step(edit self, touch: Touch?, seconds: F32) {
  // Only the autopilot leaves a round without being told to, and only one that's finished.
  claim @round.follows(old @round) or (@is_on_autopilot() and old @round.has_arrived())

  // It never takes the crowd from somebody who has pressed or given an order.
  claim if touch?.is_pressed == true { @driver is :player }
  claim if old @driver is :player { not @is_on_autopilot() }

  // What the autopilot does by itself never counts as the player's doing.
  claim @has_asked_for_help == old @has_asked_for_help
    and @has_chosen_round == old @has_chosen_round

  // A person's haul goes on from where it was, and only trails after them. If they weren't hauling,
  // the hand is where they press.
  claim if touch is some(persons) and persons.is_pressed {
    @round.hand.is_closed
      and if old @round.hand.is_closed and not old @is_on_autopilot() {
        identical(
          @round.hand.at,
          approach(old @round.hand.at, persons.at, trailing_speed * seconds),
        )
      } else {
        identical(@round.hand.at, persons.at)
      }
  }

  // A person's heading stays as they set it, and their own driving never counts as help.
  claim @is_on_autopilot() or @round.crowd.field.heading == old @round.crowd.field.heading
  claim @is_on_autopilot() or @was_helped == old @was_helped

  // The autopilot doesn't use the horn.
  claim never uses Crowd.shoo

  @choose_driver_for_step(touch, seconds)
  if @is_on_autopilot() { @step_on_autopilot(seconds) } else { @round.step(touch, seconds) }
}

// The autopilot steers, hauls and sounds the siren, which counts as help. Once it has arrived, it
// waits a while, and then goes on to the next district.
fn Game.step_on_autopilot(edit self, seconds: F32) {
  var touch: Touch? = none
  if edit @driver is :autopilot(pilot) and not @round.has_arrived() {
    @was_helped = true
    decision = pilot.steer(@round.crowd.field, seconds)
    @round.steer(decision.heading)
    touch = decision.touch
  }

  if @round.clock > seconds_before_siren { @round.sound_siren() }
  @round.step(touch, seconds)
  if @round.parked > seconds_at_hospital { @begin(@round.district.next()) }
}

// ## Who is driving

// Only the two `choose_driver` functions change that, and a press takes over in both. A new press
// comes as an order, since it may be over before the next step. One that's still held when the
// autopilot is switched on gives no new order, so only the step can see it.

// Any order ends the wait for the autopilot to start by itself.
fn Game.choose_driver_for_order(edit self, order: Order) {
  if order is :toggle_autopilot and not @is_on_autopilot() {
    @has_asked_for_help = true
    @driver = :autopilot(Autopilot(@round.crowd.field))
  } else if not @is_on_autopilot() or @is_autopilot_stopped_by(order) {
    @driver = :player
  }
}

fn Game.is_autopilot_stopped_by(self, order: Order) -> Bool {
  match order {
    :press(_) | :toggle_autopilot => true
    :steer(_) => not @round.has_arrived()
    :begin(_) => not @has_asked_for_help
    :sound_siren | :sound_horn => false
  }
}

// A held press takes over. Until something does, this counts the wait for the autopilot.
fn Game.choose_driver_for_step(edit self, touch: Touch?, seconds: F32) {
  if touch?.is_pressed == true {
    // There's no landing place to close the hand on, so it lets go, and closes under the pointer.
    if @is_on_autopilot() { @round.let_go() }
    @driver = :player
  } else if edit @driver is :undecided(waited) {
    waited += seconds
    if waited > seconds_before_autopilot { @driver = :autopilot(Autopilot(@round.crowd.field)) }
  }
}
