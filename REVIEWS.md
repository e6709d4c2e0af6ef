# Reviews

## 9 January 2027, of 554432e

Two small bugs, both in reaching the controls. I found none in the skating, Undo's rules, the ghosts, the links or the saved records.

### Bugs

**1. The notice of a failed save covers the controls, and takes their taps.**

- Input: fill the site's local storage, mend Understudy (hold down and right for 0.7 s, and tap Space), and press R. "Your changes couldn't be saved on this device" stays up into the next run, until it's dismissed.
- Right answer: README.md says that no message covers **Dig in**, and that Undo, Restart and Pause are in view with the stage on a phone. The owner's tickets asked for both.
- What it did: on a phone of 390 by 800, the notice hides all of Undo, Restart and Pause. After a wrong shove, a tap on Undo left 6 astray and 1 shove, a tap on Restart did nothing, and a tap on Pause dismissed the notice while the run went on. On touch screens of 800 by 390, 1024 by 768 and 820 by 1180, it covers four fifths of **Dig in**, and a tap on the middle of that shoved nothing. At 1280 by 800 it covers none of them.

**2. On some keyboard layouts, the key for Restart or Undo steers the button.**

- Input: on Understudy, make a wrong shove and pause. Then hold R for 0.2 s on a Colemak keyboard, where it's in the place of QWERTY's S. I sent that as a key event with the key `r` and the code `KeyS`.
- Right answer: the run restarts, since README.md and How to play give R as the key for that, and name no exception.
- What it did: the run came out of its pause, the clock ran, and the button skated down, still with 6 astray and 1 shove. BÉPO has U in that place, and it did the same in place of undoing. The buttons on the page still work.

### For the owner to decide

I saw each of these. None breaks a rule in README.md, but each can cost a player something.

- **Should every failed save be mentioned?** With the storage full, mend Understudy in 4.00, dismiss the notice, and mend it in 1.00. The card says "New best" with no warning, and after a reload the coat is unmended.
- **Should another size ask first, as Escape and Leave now do?** Paint on Finale's 49 diamonds, click 31, and click 49. All are pearl, with no question and no way back. A reload drops the draft without asking too.
- **Should a wrong clock be able to drop bests?** With the clock 31 days ahead, one run on Understudy dropped the best on today's daily coat, and one set today on a sewn coat that wasn't hung.
- **Should a best whose time is damaged be replaceable?** If a saved `"ticks":72` loses its 7, the hanger shows 0.02 while its own ghost shows "0.72 to beat". There's no notice, no run can beat it, and the page can't clear it. README.md accepts this for a time that's edited by hand.
- **Should taking a coat down give its best another 30 days?** Take down a coat that was last mended 40 days ago, finish a run on another, and open its link. The best is already gone, as the question before **Take down** warns.

### What I tried, and found sound

The page was the built site in Chromium, with mouse, key and touch events sent from outside. I had no real phone and no other browser.

- **Undo:** by key, capital U, held Enter, double tap, long press and a second finger that wobbles; under the help; when dimmed; and steering after the focused button dims. Outside the page, 1,500 runs of random skating and undos on daily coats were taken back to their starts, mended in par and read back from their links.
- **The workshop:** Escape held, repeated and over **Take down**; double clicks; clicks outside it; every one of 49 diamonds on four screens; long names; and a thirteenth coat. The slowest of 300 slips of 8 on Finale took 60 ms. Outside the page, all 131,070 two-color patterns of 17 diamonds slipped twice without a panic, and the Tailor mended 30,000 random sewn coats in par.
- **Saving:** blocked and full storage, two records under one name, a best with spoiled inputs, two tabs, and a coat taken down and brought back by its link with a best that has an undo.
- **The largest link:** a 28-minute run with 2,504 shoves, all undone at once, opened in about a second. Its ghost joined late in half a second, and mended the coat.
