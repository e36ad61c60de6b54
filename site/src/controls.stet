// What the buttons and the keys do.
import unicode
import widgets/shortcuts { Command }
import ./library
import ./practice
import ./strokes { Stroke }
import ./transport

pub type Control = start | warm_up | listen | replay | stop

const commands: List<Command<Control>> = [
  Command { id: Control.start, label: "Start", keys: "s" },
  Command { id: Control.listen, label: "Listen", keys: "l" },
  Command { id: Control.stop, label: "Stop", keys: "escape" },
]

var listener = shortcuts.Listener()

// The drum ripples each time this changes.
pub var strike_count = 0

pub fn run(control: Control) {
  // Stop is the only control that works while something is playing, and works only then.
  if practice.is_busy != (control == :stop) { return }
  dance = library.chosen else return
  match control {
    :start => practice.start(dance)
    :warm_up => practice.start_warm_up()
    :listen => practice.listen(dance)
    :replay => practice.replay()
    :stop => practice.stop()
  }

  // With the focus on the drum, a tap that comes after the end can't press a button.
  if control != :replay { Window.focus("drum") }
}

fn strike(time_stamp: F64, stroke: Stroke) {
  @strike_count += 1
  transport.tap(time_stamp, stroke)
}

pub fn touch_drum(event: PointerEvent) {
  if event.button != 0 { return }
  strike(event.time_stamp, if event.x < event.width / 2.0 { :low } else { :high })
}

pub fn press_on_page(event: KeyEvent) {
  if practice.is_busy { press_on_drum(event) }
  if shortcut_for(edit @listener, event) is some(control) { run(control) }
}

fn shortcut_for(edit keys: shortcuts.Listener, event: KeyEvent) -> Control? {
  keys.press(KeyEvent { ..event, key: latin_key(event) }, commands)
}

// On a layout without Latin letters, the keys in the places of S and L stand for those. A keyboard
// that reports no place, as one on a screen may, is taken to be Serbian.
fn latin_key(event: KeyEvent) -> Text {
  if event.key.chars.all(letter => unicode.script(letter) is :latin | :common | :inherited) {
    return event.key
  }

  match (event.code[..], event.key[..]) {
    ("KeyS", _) | ("", "с") => "s"
    ("KeyL", _) | ("", "л") => "l"
    else => event.key
  }
}

pub fn press_on_drum(event: KeyEvent) {
  is_stick = event.code is "Space" | "KeyF" | "KeyJ" and not (event.ctrl or event.meta or event.alt)
  if not is_stick { return }
  event.prevent_default()
  event.stop_propagation()
  if not event.repeat {
    strike(event.time_stamp, if event.code == "KeyJ" { :high } else { :low })
  }
}
