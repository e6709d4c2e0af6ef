# Running on Harlequin

This is a puzzle and a race, played in a web page. A harlequin's coat is a pattern of colored diamonds, and some of its diagonal rows, or *strips*, have slipped. You skate a loose button over the cloth, and when you brake or turn sharply, you *shove* the strip under it along by one diamond. Your aim is to *mend* the coat, by giving every place its right color, as quickly and in as few shoves as you can. Then you can race a replay of that run, which is called its *ghost*, or send it to a friend.

## Mend your first coat

You need Stet, and Node 22.15 or later. Run this in the project's folder:

    stet run

1. Open http://127.0.0.1:8080. The first coat is Understudy. Four of its diamonds are *astray*, and each of those wears a patch of the color that belongs there.
2. Look for the dashed green outline. That's the *chalk*, a hint that marks the strip to shove next, with arrows to show which way.
3. Hold the Down and Right arrow keys together. The button skates along that strip, which lights up in pink.
4. After about a second, press Space to brake. The strip slides home, and a card shows your time and three stars. Press **Next coat** to go on.

To race a ghost that mends the same coat in 1.01 seconds, open http://127.0.0.1:8080/#ghost=understudy-c70Q1q30.

The page is made of HTML and SVG. Stet's pages are experimental, and this one has only been tried in Chromium, and never on a real phone.

## The rules

### Controls

| To | Keyboard | Mouse or touch |
|-|-|-|
| Skate | The arrows, or W, A, S and D | Drag anywhere on the *stage*, where the coat is |
| Brake | Space | Click or tap the stage, or press **Dig in** |
| Undo, restart, pause | U, R, P | The buttons |
| Show the chalk, mute, get help | H, M, ? | The buttons |

- The brake stays on while Space is held, or while the mouse or any finger holds **Dig in**. A finger on the stage brakes only once.
- A drag steers in one of sixteen headings, by how it moves in the window, even if the page scrolls.
- Pause and Restart don't take a second finger while the first steers.
- Steering goes by a key's place, and wins over a letter that's in that place, such as Colemak's R. The letter keys need a Latin layout, but the buttons work on any.
- The clock starts with the first move. Leaving the window, the tab or the page pauses it, and lets go of every key, drag and brake. So a run comes back paused from the browser's Back and Forward, unless the browser loads the page anew, which starts afresh.

### Skating

Once the button is fast enough, the strip that runs its way lights up. If you then brake, or turn by more than 120 degrees, the button *skids*. The strip slides one diamond in the way that you were traveling, and its end diamond wraps round. A skid that's dead level or upright takes the strip that's clockwise from it. A brake that's too slow only stirs its strip, which settles back, and that isn't a shove.

The three pale colors are silk, which is fast and slippery. A held brake skids on over silk for up to three diamonds, and each is a shove. The three deep colors are velvet, which is slow, corners tightly and stops a skid after one. The lining round the edge handles as velvet does, and has no strip to shove.

The button bounces off the piping round the lining, and **a bounce shoves nothing.** A heading that wasn't a sharp turn before the bounce doesn't become one because of it, for as long as it's held, by keys or by a drag. The button glides on, and is still steered that way. A brake or a sharp change of heading shoves and skids as usual, even straight after a bounce. Letting a heading go and taking it again counts as a change, and so does dragging to the next heading.

### Undo

**Undo gives just the coat that was there before the latest shove that still stands,** with the same strip chalked. More presses go back as far as the start, and there's no redo. Its only cost is the lost time: the count of shoves goes down by one, but the clock isn't turned back. The button keeps its place, speed and direction, steering goes on, and a paused run stays paused.

- It's dimmed, and does nothing, when there's no shove to take back, while a strip is moving, and once the coat is mended. A strip counts as moving while a slow brake stirs it, between the diamonds of a long skid, and when it's paused in the middle of a slide.
- A key that's held counts as one press. A click or a tap acts when it's let go, even if another finger is steering. A finger that scrolls the page from **Undo**, or slides off it, undoes nothing.

### Coats and stars

The *wardrobe* is the list of coats. It has eight that come with the game, a coat of the day, and any that you sew yourself. The coat of the day changes at midnight UTC, when the page is next loaded.

Each strip that was moved to scramble a coat is a *slip*, and the coat's *par* is its number of slips. Every coat starts astray, always has just its pattern's diamonds, and can be mended in par, though there may be a shorter way.

The *Tailor* is the game's own player. **Show me** lets you watch him mend the coat, and Undo is off while you do.

A coat earns one star for being mended, one for taking no more shoves than par, and one for beating the Tailor's time. A dead heat doesn't beat him. The chalk and pauses cost nothing.

### Bests

Your *best* on a coat is your fastest run, and a dead heat doesn't replace it. The browser keeps it in a *record*, along with every star that the coat has earned.

- **A new best is never lost in silence.** Every time that a finished run can't be saved, the page says so for ten seconds, as it does for the sound setting. An unsaved best still counts during that visit. It's saved with the next run once there's room, along with whatever another tab has saved meanwhile.
- **Damage to one record never costs another.** A record that can't be read leaves its coat unmended. Every other best, star and ghost shows, and outlasts the next save, even if the text round it is cut short or is no longer JSON. If nothing can be read, the game starts afresh. The page mentions any damage each time that it opens, until the next save keeps the whole damaged text under `harlequin.records.unread`.
- **A record that can be read is believed.** It isn't played through, so a time that was edited by hand stands, and a record whose run was spoiled keeps its time and its stars.
- **Two kinds of record go after 30 days,** to save storage. They're for a daily coat that's more than 30 days old, and for a sewn coat that isn't in the wardrobe. Once such a coat hasn't been mended for more than 30 days, its record is dropped when a run on another coat is next finished. So a device whose clock is far ahead drops them all. No other record expires.

### Ghosts and challenges

You can race the ghost of the Tailor, your best, your last run or a friend. A friend's comes in a link, which is called a *challenge*. A ghost only ever shows on the coat where it was skated.

**A ghost repeats just what its player did,** undos included, whichever version of the game saved it. It's played from the run's *tape*, which has the player's input for each *tick*, or hundredth of a second. A tape has an `x` on each tick where the rule for bounces stopped a shove. An undo takes no tick, and is written as a `u` and a count before the next one, as in `u2q1`. A tick with neither mark plays as in the first version, so old links and bests play as they always did, even if a bounce shoved a strip in them.

A challenge is only accepted if its tape mends the coat on its last tick, within half an hour, and **the page never copies one that a friend's page would refuse.** The card at the end of a run offers **Copy a challenge**. Whenever the chosen coat has a best, **Copy my best** copies the link that its card would have given, and leaves your run and its ghost as they are. If that best took too long, or its tape doesn't mend the coat or can't be read, nothing is copied and the page says why.

### Sewing a coat

**Sew a coat** opens the *workshop*, and pauses any run, even the Tailor's. Your *draft* begins as the chosen coat's finished pattern and par. Leaving drops the draft, and changes nothing else.

1. **Choose a size** of 17, 31 or 49 diamonds. Another size starts again in plain pearl, the palest color, and the size that's already chosen does nothing.
2. **Paint** by click, tap or drag. On the keyboard, the arrows move over the coat, Space or Enter paints, and 1 to 6 choose a color. Painting a diamond the color that it already has changes nothing.
3. **Slip it** scrambles the pattern into a *start*, with up to the 1 to 8 slips that you ask for. Each moves a different strip of four or more diamonds, and leaves more astray. The two diagonals take turns while they can. When neither has such a strip left, it stops and says how many it made, and that's the par. The start differs from the last one that was shown, and a pattern of one color is refused. Changing the pattern or the number of slips discards the start.
4. **Name it** in up to 24 characters, counted as Unicode code points. A blank name is "My coat". A name shows just as it was typed, except that the scoreboard shows a line break as a space.
5. **Hang it** needs a start. It adds the coat to the end of the wardrobe, and chooses it. One that's already hung is only chosen, even if the wardrobe is full, and keeps its name.

If the pattern differs from the one that the workshop opened with, Escape and **Leave** ask first. So does another size, unless the pattern is plain pearl. Saying no keeps the whole draft. A change of size makes a different pattern, but a name, a number of slips or a start doesn't, and nor does painting a pattern back as it was.

**A sewn coat is the same for everyone who has it.** It's nothing but its pattern, its start and its par, and its name is no part of it. Its best is saved under those three. Its chalk and its Tailor are worked out from them too, since different slips can lead to one start.

### Hung coats

The wardrobe holds 12 sewn coats, which never change once they're hung.

- If it's full, or the browser won't save, the page says so. A draft then stays open, with a button that copies its link, and a coat that came in a link stays on the stage.
- **Take down** is beside each sewn coat, in the wardrobe and in the workshop. It pauses your run, and asks first. If that coat is on the stage, it stays there until another is chosen, and can be kept again.
- Each coat is saved under a key of its own, so coats from two tabs are all kept. Two tabs that take the last place in the same instant make 13.
- A coat that can't be read costs only itself. The page mentions it each time that it opens, until a coat is next hung or taken down, which sets the damaged text aside under the same key with `.unread` added.

### Links

**Copy this coat** gives a link to a sewn coat and its name, with no ghost, and a challenge on a sewn coat carries both too. Either link opens ready to play, and the coat is only hung by **Keep this coat**. If it's already hung, it's chosen in the wardrobe, under the name that it has there.

A link that's cut short, or whose start couldn't come from slipping its pattern as many times as its par, gets a message and changes nothing. Once another coat is chosen, a link of any kind is taken out of the address, so a reload doesn't go back to it. Extra slashes at the start of the address go with it, and are left out of a link that's copied.

### Phones and messages

**On a phone, held either way, a run needs no scrolling.** The clock, the whole coat, its name in full, **Dig in**, Undo, Restart and Pause are all in view. Starting, resuming or restarting a run scrolls back to them. **None of the game's messages covers those four buttons,** on any screen, however it's scrolled and however many there are.

## What is proved, and what is only tested

A proof holds for every input, but says nothing about a call that panics. The proofs are about the rules in site/src/rules/, apart from one in app.stet. The page can only move a run on by those rules, so they hold whatever the player presses.

| Subject | This is proved | This is only tested |
|-|-|-|
| Strips | Every skid takes the same time, and the coat changes only as one ends, or by Undo. Either nothing moves, or one strip moves one place and wraps round, and its slide ends on a whole diamond. The number of each color never changes. | The coats have no gaps, so the next place is the diamond beside it. |
| Skids | A brake or a sharp turn shoves a strip if the button is fast enough and on a diamond, unless the rule for bounces excuses the turn. Nothing else shoves. The skid's direction picks the strip and the way that it slides, and it's the strip that the game was aiming at. | The speed that's needed is right, and a sharp turn is one beyond 120 degrees. |
| Bounces | Once a bounce excuses a heading, the button glides on and moves nothing, until the player lets that heading go or brakes. No other turn is excused, even in a link that's written by hand. A tape is only marked where a shove was stopped. | The right bounces excuse a heading. A test tries every heading from 16,000 approaches to the piping. |
| Fabrics | The button handles as silk or as velvet by what's under it now, so every repair changes the course. | The fabrics differ as they should, a skid leaves the button at the right place and speed, and it stays on the coat. |
| Mending | Every coat starts astray, and any shove can be reversed. After any shoves, the game knows a list of others that mends the coat. The chalk marks the first of them, and making it shortens the list. | Those shoves can really be skated. The Tailor, who steers as a drag can, mends the eight coats, a year of daily ones and generated sewn ones in par. He shoves every strip of the eight both ways, and the keyboard can line up each of those shoves. Scrambling never runs out of strips, which would panic. |
| Undo | It brings back the coat and the chalk from before the latest shove that still stands, and takes one off the count. The button and the clock stay as they were, and it never mends a coat. It's refused just when there's no shove, a skid is under way or the coat is mended, and a refused press isn't taped. | The page also refuses it during **Show me** and between the diamonds of a long skid, and leaves steering and a pause alone. |
| Stars | A run ends just when every diamond has the right color. Its time and its shoves, less those undone, are counted exactly. Equaling par earns that star, but only a lower time beats the Tailor. | The Tailor's time is right. |
| Bests | Adding a run keeps the faster of it and the old best, with its own ghost, and every star of both. No other record is touched, except the two kinds that go after 30 days. Joining stored records to those that the page holds loses none of its bests, and makes none slower or leaves it with fewer stars. | The good records are found in a damaged text. Tests lose, change and add a byte at every place in a record, overwrite stretches of it, and cut the text at every length. A best is either saved or warned of, as the storage fills and empties and another tab saves. |
| Ghosts | A tape holds just what the player did. On the same coat, a ghost with that tape is where the player was at every moment, with the same diamonds and shoves, even if it joins late. It makes no difference to the player's run. | Old links and bests play as they did. Tests pin the eight coats, two years of daily ones, thirteen links, the Tailor's times, and the button's exact path through five minutes of blundering on each coat. |
| Challenges | One is accepted just when its tape mends its coat at its very end, within half an hour. Every run that's finished in that time makes one that's accepted, and a longer run makes none. A best can be sent just when it would be accepted. | The page gives the right reason for a best that it won't copy. |
| Sewn coats | Each is checked whenever it's slipped, loaded or opened from a link, and no unfair one gets past that check. So it can be mended in par, and its start comes from exactly par slips, each of a different strip of four or more diamonds, and each leaving more astray. Two with the same pattern, start and par are the same in every way. No two different coats, sewn or not, are saved under one key. | Every fair start passes the check. If one didn't, its link would be refused, or **Slip it** would panic. A link that's cut short anywhere is refused. |
| Drafts | A start is always of the pattern as it's now painted, with no more slips than were asked for, and is discarded just when either changes. Painting changes one diamond, and another size is plain pearl. **Slip it** is refused just when the pattern has one color, and each new start is checked to differ from the one that it replaces. | There's always a different start, without which it would panic. A start differs from one that was discarded, and slipping only stops short when no strip is left. |
| Asking first | Wherever the page changes a draft's size, the player has just said yes, or the draft has reported that no paint would be lost. This proof is about the page's own handlers, and Stet's proofs of those are experimental. | The draft reports that at the right times, Escape and **Leave** ask too, and saying no keeps the draft. A test presses each of the workshop's buttons over a painted pattern. |
| Hung coats | Every saved coat that can be read is listed, in order, whatever has become of the others. A new coat goes last, and the wardrobe is full just when 12 or more are hung. Hanging a coat again doesn't rename it or move it. | The right saved coats can be read, and one can be taken down. |

Everything round those rules is only tested:

- The page hands each rule the right coat, ghost, par, time, day and list of hung coats, and finds the right diamond under the button or the pointer.
- The controls, the clock, pausing and the change of day work as above, and so does all that's drawn or shown.
- What's saved in the browser reads back, after a reload or in a second tab.
- Tapes and links are written as text and read back, as every best and challenge has to be. A link can be copied and left at an address with extra slashes or an odd query.
- A run is in view on phones from 320 by 568 up, with very wide names and ones that have line breaks. Messages stay off the buttons, and the workshop fits the screen, at several sizes.

Indexes, sums and conversions that the compiler can't prove safe are checked as the page runs, and so is the form of the saved records when they're read. Nothing checks that a person skated a challenge. No test listens to the sound, watches the sparks and the shimmer, or judges how clearly the lit strip shows.

## The code

    stet run --watch    # serves the page, and rebuilds it as you edit
    stet test           # runs the tests, many of them in Chromium
    stet test --scripts # also runs test/leaving.mjs, which leaves a run and comes back to it
    stet prove          # proves the claims
    stet release        # writes the site to site/dist

| Under site/ | What's there |
|-|-|
| src/rules/ | These are the rules, with no vars or views. Read shift, pattern, coat, run and race first, which hold most of the claims. A *shift* is a shove or a slip, and a *course* is a coat with its start. The eight coats are in designs, and sewn ones in slipping, sewn, draft, named and rail. Bests are in records, and reading damaged ones is in records_text. |
| src/ | This is the page's state. game has the run, and chosen its coat. ghosts has the rivals, lesson has **Show me**, and frames has the loop. controls has the input, and app the layout and the keys. saved stores the records, and hung_coats the sewn coats. |
| src/picture/, src/views/ | The first draws a run in SVG, and the second is the page round it. |
| styles/ | These are the styles. screens.css has the phones' layouts, and says where messages go. |

Ghosts are only inputs, so a change to the skating or to a coat would spoil the links and bests that people already have. rules/first_version.tests, link.tests and sewn.tests pin what they rely on. Never record those anew to let such a change through.

The page uses Stet's look, icons, dialog, toasts, tooltips, shortcuts and list_keys. It leaves extra/gestures, which joins two fingers into a pinch, since here the second finger is the brake. The result card isn't a dialog, which would dim the coat that has just been mended and take the keys. Sewn coats aren't kept in `storage.records`, which loads after the page has opened and only learns later that a save failed, since **Hang it** has to know before it closes the workshop.
