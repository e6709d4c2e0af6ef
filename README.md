# Running on Harlequin

The diamonds of a harlequin's coat have slipped. Skate a loose button over the cloth, dig in an edge to shove each diagonal strip back, and then race your own ghost. There are eight coats, a coat of the day, and any that you sew yourself.

It's a web page of HTML and SVG, written in Stet. Stet's pages are experimental, and this one has only been tried in Chromium.

    stet run --watch    # serves it at http://127.0.0.1:8080, and needs Node 22.15 or later
    stet test           # runs the tests, many of them in Chromium
    stet prove          # proves the claims
    stet release        # writes the site to site/dist

## Undo

**Undo gives just the coat that was there before the shove,** with the same strip chalked. It takes back the latest shove that still stands, and more presses go back as far as the start. There's no redo. Each diamond of a long skid is a shove, and a brake that was too slow isn't one. A key that's held counts as one press.

**The lost time is its only cost.** Shoves goes down by one, and the run earns its stars as any other does. The clock isn't turned back, the button keeps its place, speed and direction, steering goes on, and a paused run stays paused.

- It's dimmed, and does nothing, when there's no shove to take back, while a strip is moving, during **Show me**, and once the coat is mended. A strip counts as moving while a slow brake stirs it, between the diamonds of a long skid, and when it's paused in the middle of a slide.
- A click or a tap on **Undo** acts when it's let go, even if another finger is steering. A finger that scrolls the page from it, or slides off it, undoes nothing.
- **A ghost takes back what its player did,** so a run with undos can be a best or a challenge. An undo takes no tick. Its tape has a `u` and a count before the next one, as in `u2q1`.
- **A run in which nothing is undone** has the path, the time and the link that it always had.

## Sewn coats

**Every coat that can be hung or opened starts astray, has just its pattern's diamonds, and can be mended in par.**

**A sewn coat is the same for everyone who has it.** It's nothing but its pattern, its start and its par. Its chalk and its Tailor are worked out from those three, and not from the slips that happened to make it, since different slips can lead to one start. Its best is saved under all three, so a best or a ghost only ever shows on the coat where it was skated. Its name is no part of it.

**The workshop.** **Sew a coat** pauses any run, and the Tailor's lesson too. It opens on the chosen coat's finished pattern and par, and leaving it drops the draft and changes nothing else. If the pattern differs from the one that it opened with, Escape and **Leave** ask first, and saying no keeps the whole draft. Another size is a different pattern. A name, a number of slips or a start isn't, and nor is a pattern that's been painted back as it was.

- Paint by click, tap or drag. On the keyboard, the arrows move over the coat, Space or Enter paints, and 1 to 6 choose a color. Another size starts again in plain pearl.
- A name has up to 24 characters, counted as Unicode code points, and shows just as it was typed. A blank one is "My coat".
- **Slip it** makes up to the 1 to 8 slips that were asked for. Each moves a different strip of four or more diamonds, and leaves more astray. The slants take turns while they can, and when neither has such a strip left, it stops and says how many it made. That's the par. The start differs from the last one that was shown, and a pattern of one color is refused.
- Changing the pattern or the number of slips discards the start. Painting a diamond the color that it already has changes nothing.
- **Hang it** needs a start. It adds the coat to the end of the wardrobe, and chooses it. One that's already hung is only chosen, even if the wardrobe is full, and keeps its name.

**The wardrobe** holds 12 sewn coats, which never change once they're hung.

- If it's full, or the browser won't save, the page says so. A draft stays open, with a button that copies its link, and a link's coat stays on the stage.
- **Take down** is on each sewn hanger and in the workshop. It pauses the player's run, and asks first. If that coat is on the stage, it stays there until another is chosen, and can be kept again.
- Each coat is saved under a key of its own, so coats from two tabs are all kept, and one that can't be read costs only itself. The page mentions that each time it opens, until a coat is next hung or taken down, which sets the damaged text aside under the same key with `.unread` added. Two tabs that take the last hanger in the same instant both keep their coats, which makes 13.
- A hung coat's best never expires. The best on a sewn coat that isn't hung goes when a run on another coat is finished, once it hasn't been mended for more than 30 days.

**Links.** **Copy this coat** gives a link to a sewn coat and its name, with no ghost, and its challenges carry the coat and its name too. Either kind opens ready to play, and the coat is only hung by **Keep this coat**. If it's already hung, its hanger is chosen, under the name that it has there. A link that's cut short, or whose start couldn't come from slipping its pattern as many times as its par, gets a message and changes nothing. Once another coat is chosen, a link of any kind is taken out of the address, so a reload doesn't go back to it.

## Records, bounces and links

**Damage to one record never costs another.** A record that can't be read leaves its coat unmended. Every other best, star and ghost shows, and outlasts the next save, even if the text round it is cut short or is no longer JSON. While anything can't be read, the page says so each time that it opens. The next save keeps the whole damaged text under `harlequin.records.unread`, and the notice stops. If nothing can be read, the game starts afresh, with that notice.

**A bounce shoves nothing.** A heading that wasn't a sharp turn before a bounce off the piping doesn't become one because of it, for as long as it's held, by keys or by a drag. The button glides on, and is still steered that way. A brake or a sharp change of heading shoves even straight after a bounce, and its skid ends as any other does. A heading that's let go and taken again, or a drag that moves to the next of the sixteen, is a change of heading.

**Every ghost repeats just what its player did,** whenever it was saved. A tape has an `x` on each tick where that rule stopped a shove, and an unmarked tick plays as in the first version. So an old link or best in which a bounce shoved a strip still shoves it, and a run with no such bounce has the path, the time and the link that it always had.

**The page never copies a link that a friend's page would refuse.** Whenever the chosen coat has a best, "Race a ghost" offers **Copy my best**, which copies the link that the run's result card would have given. It leaves the rival, and any run that's under way, as they are. If the best took over half an hour, or its saved inputs don't mend the coat on their last tick, nothing is copied and the page says which. Inputs that can't be read mend nothing.

There are two limits:

- **Daily records go after 30 days,** to save storage. Once a daily coat is more than 30 days old, and hasn't been mended for as long, its record is dropped when a run on another coat is next finished. So a device whose clock is far ahead drops them all, along with those of sewn coats that aren't hung.
- **A record that can be read is believed.** It isn't played through as a link is, so a time that was edited by hand stands, which fools nobody else. One whose inputs were spoiled keeps its time and its stars.

## How to play

| To | Keyboard | Mouse or touch |
|-|-|-|
| Skate | The arrows, or W, A, S and D | Drag anywhere on the stage |
| Dig in | Space | Click, tap, or press **Dig in** |
| Undo, restart, pause | U, R, P | The buttons |
| Chalk the next strip, mute, get help | H, M, ? | The buttons |

A diamond that's astray wears a patch of the color that belongs there. Once the button is fast enough, the strip that runs its way lights up. Brake, or turn by more than 120 degrees, and that strip slides by one diamond and wraps round. Pale silk is fast and slippery, and a held brake skids on over it for up to three diamonds. Deep velvet is slow, corners tightly and stops a skid after one.

A coat earns a star for being mended, one for par, and one for beating the Tailor's time. **Show me** lets you watch him. You can race his ghost, your best run, your last run, or a friend's that came in a link.

## What the brief left open

- A skid goes the way that the button was traveling. One that's dead level or upright takes the strip that's clockwise from it.
- A brake that's too slow stirs its strip, which settles back. The lining round the edge handles as velvet does, and has no strip to shove.
- Par is the number of strips that slipped. There may be a shorter way. Hints and pauses cost nothing. A dead heat doesn't beat the Tailor, or replace a best.
- The clock starts with the first move, and leaving the window pauses it.
- The brake is on while Space, the mouse or any finger holds it. A drag steers by how it moves in the window, even if the page scrolls.
- The coat of the day changes at midnight UTC, when the page is next loaded. Records are kept in the browser.
- A link holds a run's inputs, and is only accepted if playing them mends the coat. A run of over half an hour can't be sent.
- Ghosts are inputs too, so a change to the skating or to a coat would spoil the links and best runs that people already have. rules/first_version.tests pins both, and shouldn't be recorded anew to let such a change through. The same goes for the sewn coats' links and Tailor's times in rules/link.tests and rules/sewn.tests.

## The rules, and how they're checked

The proofs cover the rules in site/src/rules/, for every input, and say nothing about a call that panics. No claim reaches the controls, the frame loop, the browser's storage or anything that's drawn. But the page can only play through a `Race`, and it's proved that a race's run is always just what `Run.step` makes of its tape so far, less any shoves that were undone since the last tick. So the rules of a run hold on the page, whatever inputs it gives.

| Rule | Proved | Where the proof stops, and tests take over |
|-|-|-|
| **Strips settle by whole diamonds** | A skid runs for a fixed number of ticks. Apart from Undo, the pattern changes only on its last, and then either not at all or by one strip moving one place along its length, with the end diamond wrapping round. The slide starts from the strip's place and ends on a whole diamond. | That the coats have no gaps, so that the next place is the diamond beside it. How a sliding strip is drawn. |
| **The number of each color never changes** | A coat always has the same diamonds as its finished pattern. | That the page draws those diamonds. |
| **The skid's direction picks the strip** | It's the diagonal through the button's diamond that runs with the skid, both across the coat and down it, or the clockwise one for a level or upright skid, and its diamonds slide with the skid. A brake, or a sharp turn that isn't excused by a bounce, shoves it if the button is fast enough and on a diamond, and nothing else does. That's also the shift that the game aims at. | Finding the diamond under the button, how fast is fast enough, that a sharp turn is one beyond 120 degrees, and drawing the aim. |
| **A bounce shoves nothing** | Once a bounce has deflected a heading, a player who holds it without braking stirs nothing and glides on, tick after tick. It stops counting as deflected when it's let go or the button digs in. Nothing else is excused, even by a tape that's written by hand, and a tick is only marked where it would have shoved. | Which bounces deflect a heading: those that throw the button further from one that wasn't sharp. A test tries every heading from 16,000 approaches to the piping. |
| **Every repair changes the course** | The button glides by the fabric of the diamond that's under it now, and a skid is told that fabric. That's silk for the three pale colors, and velvet for the rest and for the lining. | How the two fabrics differ, where a skid leaves the button and how fast, and that the button stays on the coat. |
| **Every pattern can be put back** | Every course starts out astray, and the reverse of a shift undoes it. Every coat, at the start and after any shoves, has a list of shifts of its own strips that mends it. The list is empty just when the coat is mended. The hint is its first shift, and making that shortens it. | That the chalk draws the hint. That a course never runs out of strips to slip, which would panic: a test tries every roll of the dice. That a player can really skate the shifts: the Tailor, who steers as a drag can, shoves every strip of the eight coats both ways, and mends them and a year of daily coats in par. The keyboard can line up each of those shoves too. |
| **Undo gives the coat that was there** | Each shove, and nothing else, keeps the coat that it changed, with its way home for the chalk. An undo brings back the latest that's kept, takes one off the shoves, and changes nothing else, so the button and the clock stay as they were. It does nothing just when there's no shove, a skid is under way or the coat is mended, even on a tape that's written by hand, and it never mends a coat. A press that does nothing isn't taped. | The button, its key and its dimming. That it's off during Show me and between the diamonds of a long skid, and leaves steering and a pause alone. That a run with no undo plays as it did, which the first version's pinned runs show. |
| **A ghost repeats its run** | A run's tape holds just the headings and brakes that it was given, which were excused, and the undos before each tick. A ghost with that tape, on the same coat, is where the player was on every tick, with the same coat and shoves, even if it joins late. It makes no difference to the player's run. | That the page gives each rival the right tape, and draws its ghost. Writing a tape as text and reading it back. |
| **A link is a real run** | Once read, it's accepted just when its inputs mend its coat on their last tick, within half an hour. Every finished run within that time makes a challenge that passes this, and a longer one makes none. A saved best makes a challenge just when its inputs pass it. A course's name reads back as that course. | That the page names the course that was raced, and gives the right reason for a best that it won't copy. The rest of the link's text, and copying and opening it. |
| **A sewn coat is fair** | Wherever it came from, it starts astray, has just its pattern's diamonds, and has a list of at most par shifts that mends it. Its start comes from just par slips, each of a different strip of four or more diamonds, and each leaving more astray. | That every such start is accepted, which takes a search for its slips: tests compare that with a slow model, and find random slips again. That the shifts can be skated: the Tailor mends generated coats in par. |
| **A sewn coat is the same for everyone** | Two with the same pattern, start and par are equal in every way, down to the shifts that the chalk and the Tailor follow. A coat's key reads back as that coat, so no two share a record. | The rest of a link, with its name, and that one which is cut short anywhere is refused. That the page shows a ghost only on its own coat. |
| **The workshop's draft** | A start is always of the pattern as it's now painted, and has no more slips than were asked for. A change to either discards it, and nothing else does but slipping again, which gives a different one. Slipping is refused just when the pattern has one color. Painting changes one diamond, and another size is plain pearl. | That slipping only stops short when no strip is left, and that a start differs from one that was discarded. That there's always another start, without which it would panic. Finding the diamond under the pointer. |
| **The wardrobe** | Every saved coat that can be read is there, in the order of its place, whatever has become of the others. A new coat is refused as one too many just when 12 or more are hung, and is given a place after all the others. One that's hung is given no new name or place. | Reading a saved coat, saving it, taking it down, and all that goes on between tabs. |
| **Stars and bests** | A run ends just when every diamond has the right color, and its ticks and the shoves that still stand are counted exactly. Equaling par makes it, and only a lower time beats the Tailor. Saving a run keeps the faster of it and the old best, with its own tape, and every star of both. That best, or a faster one, outlasts whatever is saved in the next 30 days. A sewn coat's lasts for as long as it's hung. Saving touches no other record, except to drop those that haven't been mended for more than 30 days, and are of daily coats that are as old or of sewn coats that aren't hung. Taking in the records of a damaged text loses no time or star that the page already had. | That the page passes the right course, par, time, day and hung coats, and that the records outlast a reload and a second tab. |

These are only tested too:

- That the coats are the first version's, and so is the skating of a tape with no marks. The tests pin the eight coats, two years of daily ones, thirteen links, the Tailor's times, and every bit of the button's path through five minutes of blundering on each coat. The links are also played by the page's JavaScript, but only in Chromium and Stet's simulated browser.
- That damage to one record costs no other. The tests lose, change and add a byte at every place in a record, overwrite stretches of it, and cut the text short at every length. Page tests read back the notice, the hangers, the ghosts and what's kept aside.
- That the workshop asks before it drops a changed pattern, and that saying no keeps the draft.
- That Undo, Restart and Pause are in view with the stage on a phone, that no message covers **Dig in**, and that the workshop fits the screen, all at several sizes.
- The controls, the clock, pausing, the change of day, and the figures that the page shows, which page tests read back.

Indexes, sums and conversions that the compiler can't prove safe are checked as the page runs, and so is the form of the saved records when they're read.

No test listens to the sound, watches the sparks and the shimmer, or judges how clearly the lit strip shows.

## The code

- site/src/rules/ has the game, with no vars or views. Read shift, pattern, coat, run and race first, which hold most of the claims. Sewn coats are in slipping, sewn, draft, rail and link.
- site/src/picture/ draws a run in SVG, and site/src/views/ is the page round it. The styles are in site/styles/.
- game.stet has the state and the frame loop, controls.stet the input, and app.stet the layout and the keys. saved.stet keeps the records, and hangers.stet the sewn coats.

The page uses Stet's look, icons, dialog, toasts, tooltips, shortcuts and list_keys. It leaves extra/gestures, which joins two fingers into a pinch, since here the second finger is the brake. The result card isn't a dialog, which would dim the coat that has just been mended and take the keys. Sewn coats aren't kept in `storage.records`, which loads after the page has opened and only learns later that a save failed, since **Hang it** has to know before it closes the workshop.
