// The whole picture of a run.
import ../rules/cloth { Color, Fabric }
import ../rules/pattern { Pattern }
import ../rules/run { Run }
import ../rules/thread { Thread }
import ./button { Button, LooseThread, Sparks }
import ./diamonds { Diamonds, Dyes, Quilting }
import ./frame
import ./harlequin { Mood }
import ./strips { SlidingStrip, StripMark }

pub view Scene(run: Run, ghost: Run?, thread: Thread, lead: F64, shows_chalk: Bool) {
  // These change far less often than the run does, and only a change redraws what uses them.
  live coat = run.coat
  live rink = run.rink
  live aim = run.aim()
  live sliding = run.skid?.shift
  live chalked = if shows_chalk { run.hint() } else { none }
  live silk = commonest(@coat.wanted, :silk)
  live velvet = commonest(@coat.wanted, :velvet)
  live button = run.button_at(lead)

  <svg
    class="scene"
    class.mended={run.is_finished()}
    viewBox={frame.view_box}
    role="img"
    aria-label="The Harlequin's coat"
  >
    <Dyes/>
    <harlequin.Body id="motley" silk={@silk} velvet={@velvet} is_cheering={run.is_finished()}/>
    <Quilting id="quilting" rink={@rink}/>
    <Diamonds coat={@coat} rink={@rink}/>
    if @sliding is some(shift) {
      offset = run.skid.map(skid => skid.offset(lead: lead)) else 0.0
      <SlidingStrip pattern={@coat.worn} rink={@rink} shift={shift} offset={offset}/>
    }
    if @chalked is some(shift) {
      <StripMark class="chalk" pattern={@coat.worn} rink={@rink} shift={shift}/>
    }
    if @aim is some(shift) {
      <StripMark class="aim" pattern={@coat.worn} rink={@rink} shift={shift}/>
    }
    <harlequin.Head silk={@silk} velvet={@velvet} mood={mood_for(run)} watching={@button}/>
    if ghost is some(rival) { <GhostButton run={rival} lead={lead}/> }
    <LooseThread thread={thread}/>
    if run.skid is some(skid) and skid.bites { <Sparks at={skid.start} way={skid.shift.way()}/> }
    <Button id="player" at={@button}/>
  </svg>
}

// The strip that a ghost shoves is only traced, since it moves on the ghost's own coat.
view GhostButton(run: Run, lead: F64) {
  live wanted = run.coat.wanted
  live shoving = if run.skid is some(skid) and skid.bites { some(skid.shift) } else { none }

  if @shoving is some(shift) {
    <StripMark class="ghost-mark" pattern={@wanted} rink={run.rink} shift={shift}/>
  }
  <Button
    id="ghost"
    class="phantom"
    at={run.button_at(if run.is_finished() { 0.0 } else { lead })}
  />
}

pub fn commonest(pattern: Pattern, fabric: Fabric) -> Color {
  colors = Color.all.filter(color => color.fabric == fabric)
  colors.max_by(color => pattern.colors.count(other => other == color))
    else panic("each fabric comes in some color")
}

fn mood_for(run: Run) -> Mood {
  if run.is_finished() { return :delighted }
  if run.skid is some(skid) and skid.bites { :startled } else { :glum }
}
