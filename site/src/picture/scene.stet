// The whole picture of a run.
import ../rules/cloth { Color, Fabric }
import ../rules/pattern { Pattern }
import ../rules/run { Run }
import ./button { Button }
import ./diamonds { Diamonds, Dyes, Quilting }
import ./harlequin { Mood }

// The view box holds only the coat and the head. The arms show if the window has room for them.
pub view Scene(run: Run) {
  live wanted = run.coat.wanted
  live silk = commonest(@wanted, :silk)
  live velvet = commonest(@wanted, :velvet)

  <svg class="scene" viewBox="-44 -232 688 940" role="img" aria-label="The Harlequin's coat">
    <Dyes/>
    <harlequin.Body silk={@silk} velvet={@velvet} is_cheering={run.is_finished()}/>
    <Quilting rink={run.rink}/>
    <Diamonds coat={run.coat} rink={run.rink}/>
    <harlequin.Head
      silk={@silk}
      velvet={@velvet}
      mood={mood_for(run)}
      watching={run.skater.position}
    />
    <Button id="player" at={run.skater.position}/>
  </svg>
}

fn commonest(pattern: Pattern, fabric: Fabric) -> Color {
  colors = Color.all.filter(color => color.fabric == fabric)
  colors.max_by(color => pattern.colors.count(other => other == color))
    else panic("each fabric comes in some color")
}

fn mood_for(run: Run) -> Mood {
  if run.is_finished() { return :delighted }
  if run.skid is some(skid) and skid.bites { :startled } else { :glum }
}
