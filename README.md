# Running on Harlequin

The diamonds of a harlequin's coat have slipped. Skate a loose button over the cloth, dig in an edge to shove each diagonal strip back, and then race your own ghost. There are eight coats, a coat of the day, and any that you sew yourself.

It's a web page of HTML and SVG, written in Stet. Stet's pages are experimental, and this one has only been tried in Chromium.

    stet run --watch    # serves it at http://127.0.0.1:8080, and needs Node 22.15 or later
    stet test           # runs the tests, many of them in Chromium
    stet test --scripts # also runs test/leaving.mjs, which leaves a run and comes back to it
    stet prove          # proves the claims
    stet release        # writes the site to site/dist

## Undo

**Undo gives just the coat that was there before the shove,** with the same strip chalked. It takes back the latest shove that still stands, and more presses go back as far as the start. There's no redo. Each diamond of a long skid is a shove, and a brake that was too slow isn't one. A key that's held counts as one press.

**The lost time is its only cost.** Shoves goes down by one, and the run earns its stars as any other does. The clock isn't turned back, the button keeps its place, speed and direction, steering goes on, and a paused run stays paused.

- It's dimmed, and does nothing, when there's no shove to take back, while a strip is moving, during **Show me**, and once the coat is mended. A strip counts as moving while a slow brake stirs it, between the diamonds of a long skid, and when it's paused in the middle of a slide.
- A click or a tap on **Undo** acts when it's let go, even if another finger is steering. A finger that scrolls the page from it, or slides off it, undoes nothing.
- **A ghost takes back what its player did,** so a run with undos can be a best or a challenge. An undo takes no tick. Its tape has a `u` and a count before the next one, as in `u2q1`.
- **A run in which nothing is undone** has the path, the time and the link that it always had.

## Sewn coats

**Every coat that can be hung or opened starts astray, has just its pattern's diamonds, and can be mended in par.**

**A sewn coat is the same for everyone who has it.** It's nothing but its pattern, its start and its par. Its chalk and its Tailor are worked out from those three, and not from the slips that happened to make it, since different slips can lead to one start. Its best is saved under all three, so a best or a ghost only ever shows on the coat where it was skated. Its name is no part of it.

**The workshop.** **Sew a coat** pauses any run, and the Tailor's lesson too. It opens on the chosen coat's finished pattern and par, and leaving it drops the draft and changes nothing else. If the pattern differs from the one that it opened with, Escape and **Leave** ask first, and saying no keeps the whole draft. Another size is a different pattern. A name, a number of slips or a start isn't, and nor is a pattern that's been painted back as it was.

- Paint by click, tap or drag. On the keyboard, the arrows move over the coat, Space or Enter paints, and 1 to 6 choose a color.
- Another size starts again in plain pearl. It asks first, unless the pattern is the one that the workshop opened with, or is plain pearl, and saying no keeps the whole draft. The size that's already chosen does nothing.
- A name has up to 24 characters, counted as Unicode code points, and shows just as it was typed. A blank one is "My coat".
- **Slip it** makes up to the 1 to 8 slips that were asked for. Each moves a different strip of four or more diamonds, and leaves more astray. The slants take turns while they can, and when neither has such a strip left, it stops and says how many it made. That's the par. The start differs from the last one that was shown, and a pattern of one color is refused.
- Changing the pattern or the number of slips discards the start. Painting a diamond the color that it already has changes nothing.
- **Hang it** needs a start. It adds the coat to the end of the wardrobe, and chooses it. One that's already hung is only chosen, even if the wardrobe is full, and keeps its name.

**The wardrobe** holds 12 sewn coats, which never change once they're hung.

- If it's full, or the browser won't save, the page says so. A draft stays open, with a button that copies its link, and a link's coat stays on the stage.
- **Take down** is on each sewn hanger and in the workshop. It pauses the player's run, and asks first. If that coat is on the stage, it stays there until another is chosen, and can be kept again.
- Each coat is saved under a key of its own, so coats from two tabs are all kept, and one that can't be read costs only itself. The page mentions that each time it opens, until a coat is next hung or taken down, which sets the damaged text aside under the same key with `.unread` added. Two tabs that take the last hanger in the same instant both keep their coats, which makes 13.
- A hung coat's best never expires. The best on a sewn coat that isn't hung goes when a run on another coat is finished, once it hasn't been mended for more than 30 days.

**Links.** **Copy this coat** gives a link to a sewn coat and its name, with no ghost, and its challenges carry the coat and its name too. Either kind opens ready to play, and the coat is only hung by **Keep this coat**. If it's already hung, its hanger is chosen, under the name that it has there. A link that's cut short, or whose start couldn't come from slipping its pattern as many times as its par, gets a message and changes nothing. Once another coat is chosen, a link of any kind is taken out of the address, so a reload doesn't go back to it. Extra slashes at the start of the address go with it, and are left out of a link that's copied.

## Records, bounces and links

**Damage to one record never costs another.** A record that can't be read leaves its coat unmended. Every other best, star and ghost shows, and outlasts the next save, even if the text round it is cut short or is no longer JSON. While anything can't be read, the page says so each time that it opens. The next save keeps the whole damaged text under `harlequin.records.unread`, and the notice stops. If nothing can be read, the game starts afresh, with that notice.

**A new best is never lost in silence.** Every time that a finished run can't be saved, the page says so for ten seconds, as it does for the sound setting. An unsaved best still counts during that visit. It's saved with the next run once there's room, along with whatever another tab has saved meanwhile.

**A bounce shoves nothing.** A heading that wasn't a sharp turn before a bounce off the piping doesn't become one because of it, for as long as it's held, by keys or by a drag. The button glides on, and is still steered that way. A brake or a sharp change of heading shoves even straight after a bounce, and its skid ends as any other does. A heading that's let go and taken again, or a drag that moves to the next of the sixteen, is a change of heading.

**Every ghost repeats just what its player did,** whenever it was saved. A tape has an `x` on each tick where that rule stopped a shove, and an unmarked tick plays as in the first version. So an old link or best in which a bounce shoved a strip still shoves it, and a run with no such bounce has the path, the time and the link that it always had.

**The page never copies a link that a friend's page would refuse.** Whenever the chosen coat has a best, "Race a ghost" offers **Copy my best**, which copies the link that the run's result card would have given. It leaves the rival, and any run that's under way, as they are. If the best took over half an hour, or its saved inputs don't mend the coat on their last tick, nothing is copied and the page says which. Inputs that can't be read mend nothing.

There are two limits:

- **Daily records go after 30 days,** to save storage. Once a daily coat is more than 30 days old, and hasn't been mended for as long, its record is dropped when a run on another coat is next finished. So a device whose clock is far ahead drops them all, along with those of sewn coats that aren't hung.
- **A record that can be read is believed.** It isn't played through as a link is, so a time that was edited by hand stands, which fools nobody else. One whose inputs were spoiled keeps its time and its stars.

## How to play

| To | Keyboard | Mouse or touch |
|-|-|-|
| Skate | The arrows, or W, A, S and D | Drag anywhere on the stage |
| Dig in | Space | Click, tap, or press **Dig in** |
| Undo, restart, pause | U, R, P | The buttons |
| Chalk the next strip, mute, get help | H, M, ? | The buttons |

A diamond that's astray wears a patch of the color that belongs there. Once the button is fast enough, the strip that runs its way lights up. Brake, or turn by more than 120 degrees, and that strip slides by one diamond and wraps round. Pale silk is fast and slippery, and a held brake skids on over it for up to three diamonds. Deep velvet is slow, corners tightly and stops a skid after one.

A coat earns a star for being mended, one for par, and one for beating the Tailor's time. **Show me** lets you watch him. You can race his ghost, your best run, your last run, or a friend's that came in a link.

**On a phone, held either way, a run needs no scrolling.** The clock, the whole coat, **Dig in**, Undo, Restart and Pause are all in view, with the coat's name in full, whatever it is. Starting, resuming or restarting a run scrolls back to them. On the scoreboard, a line break in a name shows as a space.

**None of the game's messages covers those four buttons,** on a phone or a larger screen, however it's scrolled and however many there are.

The controls have these limits:

- Only Space and **Dig in** hold the brake. A finger on the stage digs in once.
- Pause and Restart don't take a second finger while the first steers.
- Steering goes by a key's place, and wins over a letter that's in that place, such as Colemak's R. The letter keys need a Latin layout. The buttons work on any.

## What the brief left open

- A skid goes the way that the button was traveling. One that's dead level or upright takes the strip that's clockwise from it.
- A brake that's too slow stirs its strip, which settles back. The lining round the edge handles as velvet does, and has no strip to shove.
- Par is the number of strips that slipped. There may be a shorter way. Hints and pauses cost nothing. A dead heat doesn't beat the Tailor, or replace a best.
- The clock starts with the first move. Leaving the window, the tab or the page pauses it, and lets go of every key, drag and brake. So a run comes back paused from the browser's Back and Forward, unless the browser loads the page anew, which starts afresh.
- The brake is on while Space is held, or the mouse or any finger holds **Dig in**. A drag steers by how it moves in the window, even if the page scrolls.
- The coat of the day changes at midnight UTC, when the page is next loaded. Records are kept in the browser.
- A link holds a run's inputs, and is only accepted if playing them mends the coat. A run of over half an hour can't be sent.
- Ghosts are inputs too, so a change to the skating or to a coat would spoil the links and best runs that people already have. rules/first_version.tests pins both, and shouldn't be recorded anew to let such a change through. The same goes for the sewn coats' links and Tailor's times in rules/link.tests and rules/sewn.tests.

## The rules, and how they're checked

The proofs are about the rules in site/src/rules/, apart from one in app.stet, and hold for every input. The page can only move a run on by those rules, so they hold whatever the player presses. A proof says nothing about a call that panics.

**These are only tested, for every rule below:**

- The controls, the clock, pausing, the change of day, and all that's drawn or shown.
- Finding the diamond that's under the button or the pointer.
- That the page hands a rule the right coat, ghost, par, time, day and list of hung coats.
- Saving in the browser and reading back, after a reload or in a second tab.
- Writing a run's inputs (its *tape*) or a link as text, and reading that back. Every best and challenge goes through this.

A *shift* is one strip moving by one diamond. A *shove* is a shift that the player makes, and a *slip* is one that scrambled the coat.

| Rule | Proved | Only tested |
|-|-|-|
| **Strips settle by whole diamonds** | Every skid takes the same time, and the coat changes only as one ends, or by Undo. Either nothing moves, or one strip moves one place and its end diamond wraps round. The slide ends on a whole diamond. | That the coats have no gaps, so that the next place is the diamond beside it. |
| **The number of each color never changes** | A coat always has the same diamonds as its finished pattern. | |
| **The skid's direction picks the strip** | A brake or a sharp turn shoves a strip if the button is fast enough and on a diamond, unless a bounce excuses the turn. Nothing else shoves. The strip is the diagonal that runs the skid's way, or the clockwise one for a level or upright skid, and it slides with the skid. It's the one that the game was aiming at. | How fast is fast enough, and that a sharp turn is one beyond 120 degrees. |
| **A bounce shoves nothing** | Once a bounce excuses a heading, the button glides on and moves nothing, until the player lets that heading go or brakes. No other turn is excused, even in a link that's written by hand. A tape is only marked where a shove was stopped. | Which bounces excuse a heading: those that throw the button further from one that wasn't sharp. A test tries every heading from 16,000 approaches to the piping. |
| **Every repair changes the course** | The button handles by the diamond that's under it now: as silk on the three pale colors, and as velvet on the rest and on the lining. | How the two fabrics differ, where a skid leaves the button and how fast, and that the button stays on the coat. |
| **Every pattern can be put back** | Every coat starts astray, and any shift can be reversed. After any shoves, the game knows a list of shifts that mends the coat. The hint is the first of them, and making it shortens the list. | That a player can really skate those shifts. The Tailor, who steers as a drag can, mends the eight coats and a year of daily ones in par. He shoves every strip of the eight both ways, and the keyboard can line up each of those shoves. Also that scrambling never runs out of strips, which would panic: a test tries every roll of the dice. |
| **Undo gives the coat that was there** | Undo brings back the coat and the hint from before the latest shove that still stands, and takes one off Shoves. The button and the clock stay as they were, and it never mends a coat. The rule refuses just when there's no shove, a skid is under way or the coat is mended, and a refused press isn't taped. | That the page also refuses during Show me and between the diamonds of a long skid, and leaves steering and a pause alone. That a run with no undo plays as it always did. |
| **A ghost repeats its run** | A tape holds just what the player did, undos included. On the same coat, a ghost with that tape is where the player was at every moment, with the same diamonds and shoves, even if it joins late. It makes no difference to the player's run. | That a ghost from an older version plays the same, as below. |
| **A challenge mends its coat** | A challenge is accepted just when its inputs mend its coat at their very end, within half an hour. Every run that's finished in that time makes one that's accepted, and a longer run makes none. A saved best can be sent just when it would be accepted. Nothing checks that a person skated it. | That the page gives the right reason for a best that it won't copy. |
| **A sewn coat is fair** | It starts astray, has just its pattern's diamonds, and can be mended in at most par shifts. Its start comes from exactly par slips, each of a different strip of four or more diamonds, and each leaving more astray. This is checked every time that a coat is slipped, loaded or opened from a link, and the proof is that no unfair coat gets past the check. | That every fair start passes the check. If one didn't, its link would be refused, or **Slip it** would panic. Also that the shifts can be skated: the Tailor mends generated coats in par. |
| **A sewn coat is the same for everyone** | Two with the same pattern, start and par are the same in every way, down to the hints. No two different coats, sewn or not, are saved under one key. | That a link which is cut short anywhere is refused. |
| **The workshop's start fits its pattern** | A start is always of the pattern as it's now painted, with no more slips than were asked for. It's discarded just when either changes. Painting changes one diamond, and another size is plain pearl. **Slip it** is refused just when the pattern has one color, and each new start is checked to differ from the one that it replaces. | That there's always a different start, without which it would panic. That a start differs from one that was discarded, and that slipping only stops short when no strip is left. |
| **Another size asks first** | Wherever the page changes a draft's size, the player has just said yes, or the draft has reported that no paint would be lost. This proof is about the page's own handlers, and Stet's proofs of those are experimental. | When the draft reports that: for the same size, the pattern that it opened with, or plain pearl. That saying no keeps the draft. |
| **The wardrobe keeps its coats** | Every saved coat that can be read is listed, in order, whatever has become of the others. A new coat goes last, and the wardrobe is full just when 12 or more are hung. Hanging a coat again doesn't rename it or move it. | Which saved coats can be read, and taking one down. |
| **Stars are earned** | A run ends just when every diamond has the right color. Its time and its shoves, less those undone, are counted exactly. Equaling par earns that star, but only a lower time beats the Tailor. | The Tailor's time itself. |
| **Bests are kept** | Saving a run keeps the faster of it and the old best, with its own ghost, and every star of both. No other record is touched, except that two kinds go once they haven't been mended for more than 30 days by the device's clock: a daily coat's, if the coat is as old, and a sewn coat's, if it isn't hung. If the records are damaged while the page is open, no best that it had already read gets slower or has fewer stars. | That the good records are found when the page opens on damaged ones, so that damage to one costs no other. The tests lose, change and add a byte at every place in a record, overwrite stretches of it, and cut the text short at every length. |

These are only tested too:

- That old links and bests play as they did in the first version. The tests pin the eight coats, two years of daily ones, thirteen links, the Tailor's times, and the button's exact path through five minutes of blundering on each coat. Chromium is the only real browser that has played the links.
- That the workshop asks before Escape or **Leave** drops a changed pattern, and that saying no keeps the draft. A test presses each of its buttons over a painted pattern.
- That a run is in view on phones from 320 by 568 up, held either way, with very wide names and ones that have line breaks. That no pile of messages covers **Dig in**, Undo, Restart or Pause, and that the workshop fits the screen, at several sizes. No real phone has been tried.
- That a best is either saved or warned of, as the storage fills and empties and another tab saves.
- That a run comes back paused, with nothing held, from Back, Forward or another tab.
- That a link can be copied and left at an address with extra slashes or an odd query.

Indexes, sums and conversions that the compiler can't prove safe are checked as the page runs, and so is the form of the saved records when they're read.

No test listens to the sound, watches the sparks and the shimmer, or judges how clearly the lit strip shows.

## The code

- site/src/rules/ has the game, with no vars or views. Read shift, pattern, coat, run and race first, which hold most of the claims. Sewn coats are in slipping, sewn, draft, rail and link.
- site/src/picture/ draws a run in SVG, and site/src/views/ is the page round it. The styles are in site/styles/.
- game.stet has the state and the frame loop, controls.stet the input, and app.stet the layout and the keys. saved.stet keeps the records, and hangers.stet the sewn coats.

The page uses Stet's look, icons, dialog, toasts, tooltips, shortcuts and list_keys. It leaves extra/gestures, which joins two fingers into a pinch, since here the second finger is the brake. The result card isn't a dialog, which would dim the coat that has just been mended and take the keys. Sewn coats aren't kept in `storage.records`, which loads after the page has opened and only learns later that a save failed, since **Hang it** has to know before it closes the workshop.
