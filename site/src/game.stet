// One round after another, and whose hand is on the crowd.
import shading { Vec2 }
import ./autopilot { Autopilot }
import ./crowd { Crowd }
import ./district { District }
import ./grid { Heading }
import ./hand { Touch, approach, trailing_speed }
import ./round { Round }

// The autopilot starts by itself if nobody has pressed or given an order by this time, and it moves
// on to the next district this long after it arrives.
const seconds_before_autopilot: F32 = 10
const seconds_at_hospital: F32 = 6

// The autopilot shows what the hand can do before it turns to the siren.
const seconds_before_siren: F64 = 8

// `press` says where each press on the crowd lands, since it may have moved on or be over by the
// next step.
pub type Order =
  | begin(District)
  | steer(Heading)
  | sound_siren
  | sound_horn
  | toggle_autopilot
  | press(at: Vec2)

// `unattended` is the seconds since the page opened, until the first press or order. `was_helped`
// says whether the autopilot has driven any of this round. `has_asked_for_help` says whether the
// player has ever switched the autopilot on, and `has_chosen_round` whether they've ever begun a
// round.
pub type Game {
  pub readonly round: Round,
  pub readonly was_helped: Bool = false,
  rounds_begun: Int = 1,
  autopilot: Autopilot? = none,
  unattended: F32? = 0,
  has_asked_for_help: Bool = false,
  has_chosen_round: ProofOnly<Bool> = proof_only(false),
}
  // Once the player has begun a round, they get no help that they didn't ask for.
  claim if @has_chosen_round and not @has_asked_for_help {
    not @was_helped and @autopilot is none and @unattended is none
  }
  // Until another round begins, the rules hold for the autopilot as they do for a person.
  claim every method {
    @rounds_begun > old @rounds_begun or @round.follows(old @round)
  }
  // What counts as another round really is one, so no progress outlives the help that made it.
  claim every method { @rounds_begun == old @rounds_begun or @round.is_fresh() }
  // Once the wait for the autopilot is over, it never begins again.
  claim every method {
    if old @unattended is none { @unattended is none }
  }
  // Once the autopilot has steered, the round counts as helped until another begins.
  claim every pub method {
    if old @was_helped or Autopilot.steer called {
      @was_helped or @rounds_begun > old @rounds_begun
    }
  }

pub fn Game.new() -> Game { Game { round: Round(:market, 1) } }

pub fn Game.is_on_autopilot(self) -> Bool { @autopilot is not none }

pub fn Game.obey(edit self, order: Order) {
  // Only beginning again touches the round's clock, or whether it counts as helped.
  claim if order is :begin(district) {
    @round.district == district and @round.is_fresh() and not @was_helped
  } else {
    @round.follows(old @round)
      and identical(@round.clock, old @round.clock)
      and @was_helped == old @was_helped
  }

  claim @has_chosen_round == (old @has_chosen_round or order is :begin(_))
  claim @has_asked_for_help
    == (old @has_asked_for_help or (order is :toggle_autopilot and not old @is_on_autopilot()))

  claim @unattended is none
  claim @is_on_autopilot() == match order {
    :toggle_autopilot => not old @is_on_autopilot()
    :begin(_) => old @is_on_autopilot() and @has_asked_for_help
    :press(_) => false
    :steer(_) => old @is_on_autopilot() and old @round.has_arrived()
    else => old @is_on_autopilot()
  }

  // A haul begins where its press landed, whatever the hand held before.
  claim if order is :press(landing) { @round.hand.is_closed and identical(@round.hand.at, landing) }

  // Steering sets the heading until the ambulance arrives, and never drops a haul.
  claim if order is :steer(heading) {
    identical(@round.hand, old @round.hand)
      and (@round.crowd.field.heading == heading or old @round.has_arrived())
  }

  // The siren never drops a haul either.
  claim if order is :sound_siren { identical(@round.hand, old @round.hand) }

  // The horn sounds for no other order, and doesn't steer, drop a haul or use up the siren.
  claim (Round.sound_horn called) == (order is :sound_horn)
  claim if order is :sound_horn {
    identical(@round.hand, old @round.hand)
      and identical(@round.siren, old @round.siren)
      and @round.crowd.field.heading == old @round.crowd.field.heading
  }

  @unattended = none
  match order {
    :begin(district) => {
      if not @has_asked_for_help { @autopilot = none }
      @begin(district)
      @has_chosen_round = proof_only(true)
    }
    :steer(heading) => @take_wheel(heading)
    :sound_siren => @round.sound_siren()
    :sound_horn => @round.sound_horn()
    :toggle_autopilot => if @is_on_autopilot() { @autopilot = none } else { @switch_on() }
    :press(landing) => @take_over(landing)
  }
}

fn Game.take_over(edit self, landing: Vec2) {
  @autopilot = none
  @round.press(landing)
}

fn Game.take_wheel(edit self, heading: Heading) {
  if @round.has_arrived() { return }
  @autopilot = none
  @round.steer(heading)
}

fn Game.begin(edit self, district: District) {
  @rounds_begun += 1
  @round = Round(district, @rounds_begun)
  @was_helped = false
  if @is_on_autopilot() { @engage_autopilot() }
}

fn Game.switch_on(edit self) {
  @has_asked_for_help = true
  @engage_autopilot()
}

fn Game.engage_autopilot(edit self) {
  proved require @has_asked_for_help or not @has_chosen_round

  (@autopilot, @unattended) = (Autopilot(@round.crowd.field), none)
}

// A press takes over from the autopilot.
pub fn Game.step(edit self, touch: Touch?, seconds: F32) {
  // Only the autopilot leaves a round without being told to, and only one that's finished.
  claim @round.follows(old @round) or (@is_on_autopilot() and old @round.has_arrived())

  // It never takes the crowd from somebody who has pressed or given an order.
  claim if touch?.is_pressed == true { not @is_on_autopilot() and @unattended is none }
  claim if old @unattended is none and not old @is_on_autopilot() { not @is_on_autopilot() }

  // What the autopilot does by itself never counts as the player's doing.
  claim @has_asked_for_help == old @has_asked_for_help
    and @has_chosen_round == old @has_chosen_round

  // A person's haul goes on from where it was, and only trails after them. If they weren't hauling,
  // the hand is where they press.
  claim if touch is some(persons) and persons.is_pressed {
    @round.hand.is_closed
      and if old @round.hand.is_closed and not old @is_on_autopilot() {
        identical(
          @round.hand.at,
          approach(old @round.hand.at, persons.at, trailing_speed * seconds),
        )
      } else {
        identical(@round.hand.at, persons.at)
      }
  }

  // A person's heading stays as they set it, and their own driving never counts as help.
  claim @is_on_autopilot() or @round.crowd.field.heading == old @round.crowd.field.heading
  claim @is_on_autopilot() or @was_helped == old @was_helped

  // The autopilot doesn't use the horn.
  claim never uses Crowd.shoo

  if touch?.is_pressed == true {
    @unattended = none
    if @is_on_autopilot() {
      @autopilot = none
      @round.let_go()
    }
  }

  if edit @unattended is some(waited) { waited += seconds }
  if (@unattended else 0) > seconds_before_autopilot { @engage_autopilot() }

  if @is_on_autopilot() and not @round.has_arrived() { @was_helped = true }
  guiding = @guiding_touch(touch, seconds)
  if @is_on_autopilot() and @round.clock > seconds_before_siren { @round.sound_siren() }
  @round.step(guiding, seconds)

  if @is_on_autopilot() and @round.parked > seconds_at_hospital { @begin(@round.district.next()) }
}

// While the autopilot is on, it also sets the heading.
fn Game.guiding_touch(edit self, persons: Touch?, seconds: F32) -> Touch? {
  if edit @autopilot is some(pilot) {
    if @round.has_arrived() { return none }
    decision = pilot.steer(@round.crowd.field, seconds)
    @round.steer(decision.heading)
    decision.touch
  } else {
    persons
  }
}
