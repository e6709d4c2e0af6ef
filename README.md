# Running on Harlequin

The diamonds of a harlequin's coat have slipped. Skate a loose button over the cloth, dig in an edge to shove each diagonal strip back, and then race your own ghost. There are eight coats and a coat of the day.

It's a web page of HTML and SVG, written in Stet. Stet's pages are experimental, and this one has only been tried in Chromium.

    stet run --watch    # serves it at http://127.0.0.1:8080, and needs Node 22.15 or later
    stet test           # runs the tests, many of them in Chromium
    stet prove          # proves the claims
    stet release        # writes the site to site/dist

## How to play

| To | Keyboard | Mouse or touch |
|-|-|-|
| Skate | The arrows, or W, A, S and D | Drag anywhere on the stage |
| Dig in | Space | Click, tap, or press **Dig in** |
| Restart, pause | R, P | The buttons |
| Chalk the next strip, mute, get help | H, M, ? | The buttons |

A diamond that's astray wears a patch of the color that belongs there. Once the button is fast enough, the strip that runs its way lights up. Brake, or turn by more than 120 degrees, and that strip slides by one diamond and wraps round. Pale silk is fast and slippery, and a held brake skids on over it for up to three diamonds. Deep velvet is slow, corners tightly and stops a skid after one.

A coat earns a star for being mended, one for par, and one for beating the Tailor's time. **Show me** lets you watch him. You can race his ghost, your best run, your last run, or a friend's that came in a link.

## What the brief left open

- A skid goes the way that the button was traveling. One that's dead level or upright takes the strip that's clockwise from it.
- A brake that's too slow stirs its strip, which settles back. The lining round the edge handles as velvet does, and has no strip to shove.
- Par is the number of strips that slipped. There may be a shorter way. Hints and pauses cost nothing.
- The clock starts with the first move, and leaving the window pauses it.
- The coat of the day changes at midnight UTC, when the page is next loaded. Records are kept in the browser, and a daily coat's is dropped after 30 days.
- A link holds a run's inputs, and is only accepted if playing them mends the coat. A run of over half an hour can't be sent.
- Ghosts are inputs too, so a change to the skating or to a coat would spoil the links and best runs that people already have.

## The rules, and how they're checked

These are proved, for every input:

- **Strips settle by whole diamonds.** Whatever the player does, a skid runs for a fixed number of ticks. The pattern changes only on its last, and then either not at all or by one strip moving one place, with the end diamond wrapping round.
- **The number of each color never changes.** A coat always has the same diamonds as its finished pattern.
- **The skid's direction picks the strip.** It's the diagonal through the button's diamond that runs with the skid, both across the coat and down it. Braking makes the shift that the game was aiming at, and gliding never digs in. Finding the diamond under the button, what counts as a sharp turn, and drawing the aim are only tested.
- **Every pattern can be put back.** The reverse of a shift undoes it. Every coat, at the start and after any shoves, has a list of shifts that mends it, and making the first of them shortens the list. The chalk shows that shift.
- **A slower run never replaces a best one,** and adding a run never costs its course a star.

These are only tested:

- That a player can really skate those shifts. The Tailor has only the player's controls. In the tests he shoves every strip of the eight coats both ways, and mends them and a year of daily coats in par.
- That each course starts out astray, and that the drawings are laid out so that a strip's next place is the diamond beside it.
- How silk and velvet handle, and that the button stays on the coat.
- That a ghost repeats its run tick for tick, and makes no difference to the player's.
- Links, saving, the controls, and what the page shows, which page tests read back.

No test listens to the sound, or watches the sparks and the shimmer.

## The code

- site/src/rules/ has the game, with no vars or views. Read shift, pattern, coat and run first, which hold most of the claims.
- site/src/picture/ draws a run in SVG, and site/src/views/ is the page round it. The styles are in site/styles/.
- game.stet has the state and the frame loop, controls.stet the input, and app.stet the layout and the keys.

The page uses Stet's look, icons, dialog, toasts and shortcuts. It leaves extra/gestures, which joins two fingers into a pinch, since here the second finger is the brake. The result card isn't a dialog, which would dim the coat that has just been mended and take the keys.
