# Reviews

The owner has settled all that these two reviews raised. What was to change has changed, and README.md gives the limits that stay.

## 9 January 2027, of 554432e

Two small bugs, both in reaching the controls. I found none in the skating, Undo's rules, the ghosts, the links or the saved records.

### Bugs

**1. The notice of a failed save covers the controls, and takes their taps.**

- Input: fill the site's local storage, mend Understudy (hold down and right for 0.7 s, and tap Space), and press R. "Your changes couldn't be saved on this device" stays up into the next run, until it's dismissed.
- Right answer: README.md says that no message covers **Dig in**, and that Undo, Restart and Pause are in view with the stage on a phone. The owner's tickets asked for both.
- What it did: on a phone of 390 by 800, the notice hides all of Undo, Restart and Pause. After a wrong shove, a tap on Undo left 6 astray and 1 shove, a tap on Restart did nothing, and a tap on Pause dismissed the notice while the run went on. On touch screens of 800 by 390, 1024 by 768 and 820 by 1180, it covers four fifths of **Dig in**, and a tap on the middle of that shoved nothing. At 1280 by 800 it covers none of them.

**2. On some keyboard layouts, the key for Restart or Undo steers the button.**

- Input: on Understudy, make a wrong shove and pause. Then hold R for 0.2 s on a Colemak keyboard, where it's in the place of QWERTY's S. I sent that as a key event with the key `r` and the code `KeyS`.
- Right answer: the run restarts, since README.md and How to play give R as the key for that, and name no exception.
- What it did: the run came out of its pause, the clock ran, and the button skated down, still with 6 astray and 1 shove. BÉPO has U in that place, and it did the same in place of undoing. The buttons on the page still work.

### For the owner to decide

I saw each of these. None breaks a rule in README.md, but each can cost a player something.

- **Should every failed save be mentioned?** With the storage full, mend Understudy in 4.00, dismiss the notice, and mend it in 1.00. The card says "New best" with no warning, and after a reload the coat is unmended.
- **Should another size ask first, as Escape and Leave now do?** Paint on Finale's 49 diamonds, click 31, and click 49. All are pearl, with no question and no way back. A reload drops the draft without asking too.
- **Should a wrong clock be able to drop bests?** With the clock 31 days ahead, one run on Understudy dropped the best on today's daily coat, and one set today on a sewn coat that wasn't hung.
- **Should a best whose time is damaged be replaceable?** If a saved `"ticks":72` loses its 7, the hanger shows 0.02 while its own ghost shows "0.72 to beat". There's no notice, no run can beat it, and the page can't clear it. README.md accepts this for a time that's edited by hand.
- **Should taking a coat down give its best another 30 days?** Take down a coat that was last mended 40 days ago, finish a run on another, and open its link. The best is already gone, as the question before **Take down** warns.

### What I tried, and found sound

The page was the built site in Chromium, with mouse, key and touch events sent from outside. I had no real phone and no other browser.

- **Undo:** by key, capital U, held Enter, double tap, long press and a second finger that wobbles; under the help; when dimmed; and steering after the focused button dims. Outside the page, 1,500 runs of random skating and undos on daily coats were taken back to their starts, mended in par and read back from their links.
- **The workshop:** Escape held, repeated and over **Take down**; double clicks; clicks outside it; every one of 49 diamonds on four screens; long names; and a thirteenth coat. The slowest of 300 slips of 8 on Finale took 60 ms. Outside the page, all 131,070 two-color patterns of 17 diamonds slipped twice without a panic, and the Tailor mended 30,000 random sewn coats in par.
- **Saving:** blocked and full storage, two records under one name, a best with spoiled inputs, two tabs, and a coat taken down and brought back by its link with a best that has an undo.
- **The largest link:** a 28-minute run with 2,504 shoves, all undone at once, opened in about a second. Its ghost joined late in half a second, and mended the coat.

## 9 January 2027, a second review, of eeea547

The code is the same as in the review above, so I looked elsewhere. There are two more small bugs, both in how the page meets the browser's history and address. Neither loses a best or a coat.

### Bugs

**1. A run that's left by the browser's Back isn't paused, and a key that was held stays down.**

- Input: come to the game from another page. On Understudy, hold right, go Back with the mouse's back button, let go of the key, and go Forward.
- Right answer: the run is paused with nothing held, as it is after a switch of tabs. README.md says that leaving the window pauses the clock.
- What it did: the clock ran as soon as the page came back, and the button skated into the right-hand piping with no key down. Holding left for 1.5 s didn't move it off, until right had been pressed and let go again. With no key held, the run still went on unpaused. The time spent on the other page isn't counted.

**2. At an address with a doubled slash, choosing another coat after a link panics.**

- Input: with `stet run`, open `http://127.0.0.1:8080//#ghost=understudy-c70Q1q30`, which works as usual. Choose Pierrot, and reload.
- Right answer: the link leaves the address, and the reload doesn't go back to it, as README.md says and the owner's ticket asked.
- What it did: it panicked and showed "Something went wrong". Pierrot could be played, but the link stayed, and the reload went back to the friend's ghost on Understudy. The built site does the same on a plain file server, and with a sewn coat's link. A player who's at such an address passes it on, since **Copy a challenge** keeps both slashes.

### For the owner to decide

I saw each of these. README.md allows them, or can be read either way.

- **Should Pause and Restart take a second finger, as Undo does?** On a phone of 390 by 800, drag with one finger and tap either with another. Nothing happens, and the clock runs on.
- **Should a second finger that's held on the stage hold the brake?** On Arlecchino, drag down and left for 1 s, and hold a second finger down. On **Dig in** that skids three diamonds, and on the stage only one. README.md says that the brake is on while "any finger holds it".
- **Should Undo, Restart and Pause be in view on a phone that's held sideways?** At 800 by 390 or 844 by 390, all three are below the screen. Scrolling the side panel to Pause takes the clock out of view. Upright, a long name pushes them partly off: `HAPPY BIRTHDAY MARGOT MW` cuts off a third of each at 390 by 664.
- **Should a trembling drag shove after a bounce?** On Finale, hold down and right for 0.44 s, and down and left for 1.64 s. Then drag 40 pixels left and 9 up. Held still, that shoves nothing. One more pixel up, 0.25 s later, leaves 30 astray and 1 shove. README.md counts that as a change of heading. In this case it mattered for only a few hundredths of a second.
- **Should the letter keys work on a Russian keyboard?** With key events sent as that layout sends them, the keys marked U, R and P do nothing. This belongs with bug 2 of the review above.
- **Should a record whose coat's name is damaged be mentioned?** If a saved `"understudy"` becomes `"understudx"`, the coat shows as unmended, with no notice.
- **Should Take down rename the coat on the stage?** Hang a coat as "Mine", open a link that calls it "Theirs", and take it down. Its title changes from "Mine" to "Theirs", and **Keep this coat** hangs it under that name.

### What I tried, and found sound

The page was the built site in headless Chromium, with no real phone, keyboard or other browser.

- **Links:** Back and Forward between two links, a broken one in the middle of a run, a query string, and 18 odd ones, with bad escapes, huge counts and unprintable names.
- **The search behind a sewn coat:** the hardest of 24,000 starts that a model of it tried, on 49 striped diamonds with 8 slips, opened in 0.4 s. A link that was bred to be slow was refused in 0.3 s, and a wardrobe of 12 striped coats loaded as quickly.
- **Controls:** keys under the help and under **Take down**, a drag or a stroke that's let go outside its picture, a name typed through an input method, forced colors, and 2,300 random presses and clicks with no panic.
- **Saving and the day:** two bests that full storage refused were saved with the next run, once there was room. A draft that couldn't be hung opened from its link. The daily coat changed on a reload a day later.
- **Sound,** by watching the notes and not by ear: muting outlasts a reload. A shove in the very first drag of a touch screen is silent, and its notes come with the next sound.
- **Outside the page:** the Tailor mended 7,500 daily coats in par, and about 24,000 sewn ones that were all or nearly all of one fabric. In 720,000 short keyboard runs, the gentlest turn that shoved began at 115 degrees, where README.md says more than 120. That was too rare and too near to count as a bug.
