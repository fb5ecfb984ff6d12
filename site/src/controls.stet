// What the player can ask for by a key or a button: how each is described, and what it does.
import browser
import widgets/shortcuts { Command, Keys }
import ./grid { Heading }
import ./session

pub type Control = steer(Heading) | siren | horn | autopilot | close_up | restart | next | help

// `purpose` is its line in the help. Its button has that as its `label` unless another is given,
// and the label as its tooltip unless there's a `tip`.
data Description { key: Keys, purpose: Str, label: Str? = none, tip: Str? = none }

fn Control.description(self) -> Description {
  match self {
    :steer(:east) => Description { key: "w", purpose: "Steer ahead", label: "Ahead" }
    :steer(:north) => Description { key: "q", purpose: "Steer left", label: "Left" }
    :steer(:south) => Description { key: "e", purpose: "Steer right", label: "Right" }
    :steer(:west) => Description { key: "x", purpose: "Steer back", label: "Back" }
    :siren => Description {
      key: "s",
      purpose: "Sound the siren",
      label: "Siren",
      tip: "Sweep pockets toward the lamps",
    }
    :horn => Description {
      key: "h",
      purpose: "Sound the horn",
      label: "Horn",
      tip: "Shoo tiles off the lamps",
    }
    :autopilot => Description {
      key: "a",
      purpose: "Turn the autopilot on or off",
      label: "Autopilot",
      tip: "Watch it play itself",
    }
    :close_up => Description { key: "z", purpose: "Zoom in or out", label: "Close-up" }
    :restart => Description { key: "r", purpose: "Start over" }
    :next => Description { key: "n", purpose: "Go to the next district" }
    :help => Description { key: "?", purpose: "Show this help", label: "How it works" }
  }
}

pub fn Control.key_cap(self) -> Text { @description().key.upper_ascii() }

pub fn Control.label(self) -> Text { @description().label else @description().purpose }

pub fn Control.tip(self) -> Text { @description().tip else @label() }

const in_help_order: List<Control> = [
  :steer(:east), :steer(:north), :steer(:south), :steer(:west), :siren, :horn, :autopilot,
  :close_up, :restart, :next, :help,
]

// No control is left without its shortcut.
claim every control: Control { in_help_order.has(control) }

pub const commands: List<Command<Control>> = in_help_order.map(control => Command {
  id: control,
  label: control.description().purpose,
  keys: control.description().key,
})

// Every control's key and button comes here. None does while the help is open, so nothing has to
// check for that: the help is a modal dialog, which keeps every key and press from the page behind.
pub fn use(control: Control) {
  now = session.latest else return
  match control {
    :steer(heading) => session.give(:steer(heading))
    :siren => session.give(:sound_siren)
    :horn => session.give(:sound_horn)
    :autopilot => session.give(:toggle_autopilot)
    :close_up => session.toggle_close_up()
    :restart => session.give(:begin(now.district))
    :next => session.give(:begin(now.district.next()))
    :help => session.set_paused(true)
  }
}

var listener = shortcuts.Listener()

// The district list counts as a text field, and would keep the letters for itself.
pub fn hear_shortcut(event: KeyEvent) {
  control = @listener.press(KeyEvent { ..event, in_text_field: false }, commands) else return
  if not event.repeat { use(control) }
}
