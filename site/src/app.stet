// Running on Harlequin. This file lays the page out and listens to the keyboard.
import icons { Icon }
import widgets/dialog
import widgets/shortcuts { Command }
import widgets/tooltips
import ./chosen
import ./controls
import ./game
import ./picture/frame
import ./rules/draft { Draft }
import ./saved
import ./sewing
import ./views/curtain_call { CurtainCall }
import ./views/help { Help }
import ./views/messages { Messages }
import ./views/prompter { Prompter }
import ./views/rivals { Rivals }
import ./views/scoreboard { Goal, RunTools, Scoreboard, Tools }
import ./views/stage { Stage }
import ./views/wardrobe { SewnCoat, Wardrobe }
import ./views/workshop { Workshop }

// Another size never wipes a pattern that the player has painted, unless they've said yes.
claim before Draft.resize(draft, cut) {
  not draft.would_lose_paint(cut) or dialog.confirm returned true
}

type Shortcut = undo | restart | pause | chalk | sound | help

const commands: List<Command<Shortcut>> = [
  Command { id: :undo, label: "Undo the latest shove", keys: "u" },
  Command { id: :restart, label: "Restart", keys: "r" },
  Command { id: :pause, label: "Pause or resume", keys: "p" },
  Command { id: :chalk, label: "Chalk the next strip", keys: "h" },
  Command { id: :sound, label: "Turn the sound off or on", keys: "m" },
  Command { id: :help, label: "How to play", keys: "?" },
]

var listener = shortcuts.Listener()
var shows_help = false

view Page() {
  <main
    class="theater dark"
    style.--frame-height-at-full-width="{frame.height_percent}vw"
    on.keydown={press(event)}
    on.keyup={release(event)}
  >
    <div class="wing right">
      <Scoreboard/>
      <Goal/>
      if chosen.sewn_coat is some(coat) { <SewnCoat coat={coat}/> }
      <Rivals/>
      <RunTools/>
      <Tools on.help={open_help()}/>
    </div>
    <div class="boards">
      <Stage/>
      <Prompter/>
      if game.phase == :finished { <CurtainCall/> }
    </div>
    <div class="wing left">
      <h1><small>"Running on "</small>"Harlequin"</h1>
      <button class="sew" on.click={sewing.enter_workshop()}>
        <Icon name={icons.scissors}/>"Sew a coat"
      </button>
      <Wardrobe/>
    </div>
    if @shows_help {
      <Help on.close={@shows_help = false}><shortcuts.Sheet commands={commands}/></Help>
    }
    if sewing.is_in_workshop { <Workshop/> }
    <dialog.ConfirmDialog/>
    <Messages/>
    <tooltips.Tooltips/>
  </main>
}

fn open_help() {
  game.pause()
  @shows_help = true
}

fn press(event: KeyEvent) {
  if event.ctrl or event.meta or event.alt or sewing.is_in_workshop { return }
  if controls.is_steering_key(event.code) {
    event.prevent_default()
    controls.press_key(event.code)
    game.wake()
  } else if event.code == "Space" and (game.phase == :skating or event.repeat) {
    // Between runs Space presses buttons as usual, but one that's still held mustn't scroll.
    event.prevent_default()
    controls.press_brake(:space)
  } else if @listener.press(event, commands) is some(shortcut) and not event.repeat {
    match shortcut {
      :undo => game.undo()
      :restart => game.restart()
      :pause => game.toggle_pause()
      :chalk => game.toggle_chalk()
      :sound => saved.toggle_sound()
      :help => open_help()
    }
  }
}

fn release(event: KeyEvent) {
  if event.code == "Space" {
    controls.release_brake(:space)
  } else {
    controls.release_key(event.code)
  }
}
