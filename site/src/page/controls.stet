// The one button that steers, the few that don't, and the pause menu.
import icons { Icon }
import widgets/dialog
import widgets/shortcuts { Command }
import ./atlas
import ./game
import ./pinch { PinchNotice }
import ./sound

type Key = steer | pause | mute

const keys: List<Command<Key>> = [
  Command { id: Key.steer, label: "Steer", keys: "space" },
  Command { id: Key.steer, label: "Steer", keys: "enter" },
  Command { id: Key.pause, label: "Pause", keys: "escape" },
  Command { id: Key.pause, label: "Pause", keys: "p" },
  Command { id: Key.mute, label: "Mute", keys: "m" },
]

var listener = shortcuts.Listener()

pub fn hear_key(event: KeyEvent) {
  if game.phase != :diving { return }
  key = @listener.press(event, keys) else return

  // A key that's held down is one press.
  if event.repeat { return }
  match key {
    :steer => game.press()
    :pause => game.pause()
    :mute => sound.toggle()
  }
}

pub view Controls() {
  // The button covers the whole stage. It acts as it goes down, since timing is the game.
  if not game.session.is_replay() {
    <button
      id="helm"
      class="plain"
      aria-label="Steer toward the pointer"
      autofocus
      on.pointerdown={if event.button == 0 { game.press() }}
    ></button>
  }

  // Space and Enter belong to these buttons while they have the focus.
  <div class="corner" on.keydown={if event.key is " " | "Enter" { event.stop_propagation() }}>
    if game.session.is_replay() {
      <button class="primary challenge" on.click={game.race_the_replay()}>"Try to beat it"</button>
      <button aria-label="Skip to the end" on.click={game.skip()}>
        <Icon name={icons.skip_forward}/>
      </button>
    }
    <button aria-label="Mute" aria-pressed={sound.is_muted} on.click={toggle_sound()}>
      <Icon name={if sound.is_muted { icons.volume_x } else { icons.volume_2 }}/>
    </button>
    <button aria-label="Pause" on.click={game.pause()}><Icon name={icons.pause}/></button>
  </div>
}

// The focus goes back to the helm, or the next press of Space would be taken by the Mute button.
fn toggle_sound() {
  sound.toggle()
  Window.focus("helm")
}

fn hear_menu_key(event: KeyEvent) {
  if event.repeat {
    // A key that's still down from the dive isn't an answer to the menu.
    if event.key is " " | "Enter" | "Escape" { event.prevent_default() }
  } else if @listener.press(event, keys.filter(key => key.id == :pause)) is not none {
    game.resume()
  }
}

pub view PauseMenu() {
  <dialog.AlertDialog
    aria-label="Paused"
    class="pause-menu"
    on.close={game.resume()}
    on.keydown={hear_menu_key(event)}
  >
    <h2>"Paused"</h2>

    // If this were disabled, the focus would go to Surface now, and a late Space would end the
    // dive.
    <button class="primary" autofocus aria-disabled={game.must_wait} on.click={game.resume()}>
      "Carry on"
    </button>
    if game.session.is_replay() {
      <button on.click={game.skip()}>"Skip to the end"</button>
      <button on.click={game.race_the_replay()}>"Try to beat it"</button>
    } else {
      <button on.click={game.surface()}>"Surface now"</button>
    }
    if atlas.is_stalled {
      <p role="alert">"The picture couldn't be loaded, so the dive has to wait. Still trying…"</p>
    }
    if game.waits_for_pinch { <PinchNotice/> }
  </dialog.AlertDialog>
}
