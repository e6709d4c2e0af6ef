// The stage, where the coat is shown and dragged on.
import ../controls { Stick }
import ../frames
import ../game
import ../picture/scene { Scene }

pub view Stage() {
  <div
    id="stage"
    class="stage"
    tabindex="-1"
    on.pointerdown={if event.button == 0 { controls.touch(event) }}
    on.pointermove={
      controls.drag(event)
      game.wake()
    }
    on.pointerup={controls.lift(event)}
    on.pointercancel={controls.cancel(event)}
    on.contextmenu.prevent={}
  >
    <Scene
      run={game.race.run}
      ghost={game.race.ghost?.run}
      thread={frames.thread}
      lead={frames.lead}
      shows_chalk={game.shows_chalk}
    />
    if controls.stick is some(stick) and stick.has_moved { <Joystick stick={stick}/> }
  </div>
}

view Joystick(stick: Stick) {
  <div class="stick-base" style.left="{stick.base.x}px" style.top="{stick.base.y}px"></div>
  <div class="stick-tip" style.left="{stick.tip.x}px" style.top="{stick.tip.y}px"></div>
}
