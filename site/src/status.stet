// What the page says about the game.
import ./district { District }
import ./field
import ./game { Game }
import ./grid { Heading }
import ./hand

pub table Advice | text: Str {
  begin          | "Press on a glowing pocket, and drag it to the ambulance’s lamps."
  frozen         | "Nothing here has room to move. Start from a pocket that glows."
  deliver        | "Bring gaps to the lamps, until all of them are green."
  recycle        | "The gaps that it drives into come out on the far side. Haul them round again."
  blocked        | "There’s no way through here. Steer another way."
  wedged         | "Those tiles are wedged against a wall. Steer another way."
  watch          | "The autopilot is driving. Press on the crowd to take over."
  rest           | "The ambulance got through."
}

// Of the siren or the horn. `percent` is how far it has recharged.
pub data Readiness { percent: Int, can_sound: Bool }

pub data Status {
  district: District,
  heading: Heading,
  moves_to_go: Int,
  seconds: Size,
  tiles: Int,
  gaps: Int,
  siren: Readiness,
  horn: Readiness,
  is_on_autopilot: Bool,
  was_helped: Bool,
  advice: Advice,
}

pub fn Status.of(game: Game) -> Status {
  // The figures are those of the field that's being played.
  spec played = game.round.crowd.field
  claim result.district == game.round.district and result.district.limit == played.limit
  claim result.tiles == played.count(:tile) and result.gaps == played.count(:gap)
  claim result.heading == played.heading and played.moves_to_go() == result.moves_to_go
  claim result.has_arrived() == played.has_arrived()
  claim result.was_helped == game.was_helped

  (round, crowd) = (game.round, game.round.crowd)
  Status {
    district: round.district,
    heading: crowd.field.heading,
    moves_to_go: crowd.field.moves_to_go() else panic("every district has a way to its bay"),
    seconds: round.clock.floor().to_int_clamped(0, 1_000_000),
    tiles: crowd.field.count(:tile),
    gaps: crowd.field.count(:gap),
    siren: Readiness {
      percent: round.siren.recharge.percent(),
      can_sound: round.can_sound_siren(),
    },
    horn: Readiness { percent: round.horn.recharge.percent(), can_sound: round.can_sound_horn() },
    is_on_autopilot: game.is_on_autopilot(),
    was_helped: game.was_helped,
    advice: advice_for(game),
  }
}

pub fn Status.has_arrived(self) -> Bool { @moves_to_go == 0 }

fn advice_for(game: Game) -> Advice {
  round = game.round
  if round.has_arrived() { return :rest }
  if game.is_on_autopilot() { return :watch }
  if round.crowd.field.is_at_wall() { return :blocked }
  if round.crowd.field.is_wedged() { return :wedged }
  if round.clock == 0 { return :begin }
  if round.hand.is_closed and not round.crowd.is_alive_near(round.hand.at, hand.reach) {
    return :frozen
  }

  if round.crowd.field.place != field.start { :recycle } else { :deliver }
}

pub fn as_clock(seconds: Int) -> Text { "{seconds / 60}:{(seconds % 60).zero_pad(2)}" }

expect as_clock(0) == "0:00" and as_clock(65) == "1:05" and as_clock(3600) == "60:00"
