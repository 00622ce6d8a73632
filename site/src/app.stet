import widgets/tooltips
import ./cards { Cards }
import ./fingers
import ./hand { Hand }
import ./held_list { HeldList }
import ./hint { Hint }
import ./keyboard { Keyboard }
import ./keys
import ./player
import ./scene { Scene }
import ./sea
import ./speaker
import ./squid { Squid }
import ./toolbox { Toolbox }
import ./tuner { Tuner }
import ./water { Water }

// Only a pinching hand, or the link between two cards, can tug arms apart.
claim never uses Squid.tug except [Hand.keep_hold, sea.toggle_cling]

view Page() {
  <main
    class="dark"
    on.keydown={press(event)}
    on.keyup={player.key_up(event.code)}
    on.contextmenu={let_go_for_menu(event)}
    on.mount={fingers.listen()}
  >
    <header>
      <h1>"The Squid’s Long Arms"</h1>
      <p>"Each note that you hold takes an arm, and the arm’s shape is its sound wave."</p>
    </header>
    <Hint/>
    <div class="stage">
      <Scene/>
      <Cards/>
    </div>
    <div class="controls">
      if speaker.has_failed {
        <p class="alert warning" role="alert">
          "This browser wouldn’t start the sound. The page needs Web Audio, and an https address."
        </p>
      }
      <Keyboard/>
      <Toolbox/>
      <Water/>
      <Tuner/>
      <HeldList/>
    </div>
    <tooltips.Tooltips/>
  </main>
}

fn press(event: KeyEvent) {
  // A Mac doesn't report a key that comes up while Command is down.
  if event.meta { player.lift_all_keys() }
  if event.repeat or event.ctrl or event.alt or event.meta { return }

  match event.code {
    "KeyZ" => player.shift_octave(-1)
    "KeyX" => player.shift_octave(1)
    "KeyC" => player.move_drone(:down)
    "KeyV" => player.move_drone(:up)
    "Digit1" => sea.choose(:flick)
    "Digit2" => sea.choose(:stroke)
    "Digit3" => sea.choose(:pinch)
    "Digit4" => sea.choose(:stiffen)
    "Escape" => player.release_all()
    else => {
      note = keys.note_for(event.code, player.octave) else return
      if event.shift { player.toggle(note) } else { player.key_down(event.code, note) }
    }
  }

  event.prevent_default()
}

// A key that comes up while the browser's menu is open may never be reported. But a finger or a pen
// asks for that menu just by resting, and should let go of nothing.
fn let_go_for_menu(event: PointerEvent) {
  if not event.touch and not event.pen { player.lift_all_keys() }
}

// A key or a button that's let go in another window is never reported.
task let_go_on_leaving {
  loop {
    await Window.wait_for(["blur"])
    player.lift_all_keys()
    sea.lift_all()
  }
}
