// How to play.
import widgets/dialog
import ../picture/diamonds { Diamond }
import ../rules/cloth { Color, Fabric }
import ../rules/rink { Rink }
import ../rules/vector { Vector }

pub view Help(on.close, children: view()) {
  <dialog.Dialog class="help" aria-label="How to play" on.close={on.close()}>
    // Otherwise the button at the end would take the focus, and scroll the start out of sight.
    <h2 tabindex="-1" autofocus>"How to play"</h2>
    <p>
      "Strips of the Harlequin's coat have slipped. Skate the loose button over the cloth and shove them back, until no diamond wears a patch."
    </p>
    <ol>
      <li>
        <strong>"Skate. "</strong>
        "Hold the arrow keys or W, A, S and D, or drag anywhere on the stage. Gliding and gentle turns move nothing."
      </li>
      <li>
        <strong>"Aim. "</strong>
        "Two strips cross at every diamond. Once you're fast enough, the one that runs your way lights up."
      </li>
      <li>
        <strong>"Dig in. "</strong>
        "Press Space, click or tap to brake, or turn back sharply. The strip slides by one diamond, and the one at its end wraps round the coat."
      </li>
      <li>
        <strong>"Undo. "</strong>
        "A wrong shove needn't lose par. Press U or Undo to take it back, and again for the one before. The clock isn't turned back."
      </li>
    </ol>
    <div class="fabrics">
      <Sample fabric={:silk}>
        <strong>"Silk"</strong>
        " is pale, fast and slippery. Hold the brake on it at speed, and you skid on for a second or third diamond."
      </Sample>
      <Sample fabric={:velvet}>
        <strong>"Velvet"</strong>
        " is deep, slow and sure in the corners. It stops a skid after one diamond."
      </Sample>
    </div>
    children()
    <footer><button class="primary" on.click={on.close()}>"Back to the coat"</button></footer>
  </dialog.Dialog>
}

view Sample(fabric: Fabric, children: view()) {
  rink = Rink { half_width: 50.0, half_height: 64.0 }

  <div>
    <svg viewBox="-50 -64 300 128" aria-hidden="true">
      for place, color in Color.all.filter(color => color.fabric == fabric) key place {
        <Diamond color={color} rink={rink} at={Vector { x: F64(place) * 100.0 }}></Diamond>
      }
    </svg>
    <p>children()</p>
  </div>
}
