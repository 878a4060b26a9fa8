# Reviews

## 2027-01-09, at 13854ee

I played the built page in Chromium, by keys, mouse and touch.

- 34 random journeys on all three lengths, with over 400 items taken back, against a model that reads
  only the page's words. Every offer, category and count of idle satchels agreed, and every bill added up.
- The longest line and its button in some 400 sizes of window. They never covered the sign or the
  road's buttons.
- Double taps, Space after a click, Caps Lock, dark mode, odd links, two tabs on one road, a reload, a
  record that was cut short, and storage that's full or blocked.

### One bug: if the page can't save, Mute puts a notice over the road's buttons

**Input.** Fill the site's local storage, or block it. In a window of 320 by 568, open `?road=stroll-9`,
set out, and tap Mute. Walk on to 0:24, and tap where Satchel is.

**Right answer.** The road stays clear, and the satchel opens. README says "A save that fails is told on
the first and last screens, and never on the road."

**What it did.** "Your changes couldn't be saved on this device." comes up on the road, and stays until
it's dismissed, while the watch and the signs run on. It covers all four of the road's buttons, and the
middle of the first villager's. The tap at 0:24 dismissed it, and didn't open the satchel. It covers all
four buttons at 390 by 844 too, and Watch and Satchel at 844 by 390 and 1280 by 800.

### For the owner to decide

These aren't counted as bugs, but each can cost a player. All are on Market Lane no. 9.

1. **Some slips can't be taken back.** Choose the horn at 0:50, or the coin at 0:26. Its own villager
   comes a second later and says "What's done is done", and the offer never returns. The errand is
   mistimed, which loses its 100 or 50. The ticket says that a stopped road only hides the offer. README
   gives this as a departure, with its reason.
2. **"Take it back" comes up just where a villager's button was,** on a small phone. At 320 by 568, use
   the net at 0:25, which is right. At 0:27, tap the right end of "I'll forget it", and again half a
   second later. That takes the net back, after its chance has gone, so a perfect walk ends on 215 and
   not 325. A quicker double tap is ignored. The button lies over the satchel's Tonic too, where such a
   second tap can be undone for 5.
3. **Space doesn't press "Take it back".** Spend the apple at 0:24, Tab to the button, and press Space.
   That opens the satchel, which ends the offer, so the apple stays spent. Enter works. README gives
   Space to the satchel.
4. **A reload uses up a first walk, without asking.** Reload at 0:02, before any villager has spoken,
   and a friend's link offers only practice. README says so.
5. **A dead errand that's done a moment late isn't listed as one.** The horn is moved from 1:21 to 1:06.
   Blown at 1:24, it's "Mistimed", "too late", and isn't under "Dead errands that you still did". README
   says so.
6. **If saves fail, a reload makes a walked road new again.** Walk it, read its log and reload, and a
   friend's link offers it as a first walk.

## 2027-01-09, a second review, at 5b9c69b

**I found no new bug.** The code hasn't changed since the review above, so its bug still stands. I played
the built page in Chromium, and looked where that review didn't.

- 90 random journeys with 764 errands, against a model that reads only the page's words. Each card's
  account, scene and number of look-alikes agreed, as did the verdict, the streaks, the watch, the rank,
  the bests and the totals. Every wording that was heard had one chance, and no two overlapped.
- Setting out on all 2,997 roads. None came twice before its length ran out, and the slowest took 0.13
  seconds to make.
- Escape over and over at a villager, Enter held as a dialog closes, keys with no gap between them,
  modifier keys, and double taps on Satchel and on the roads' buttons.
- Dialogs in ten small windows, the report with a long verdict and large totals in 19, large text, high
  contrast, and the browser's own darkening.
- Whole walks in real time, one with the processor 20 times slower. Going away and Back, the copied link
  from a subfolder, and storage that fills up and then has room again.

Not tried: other browsers, a real phone, a screen reader, or how the notes sound.

### For the owner to decide

These aren't counted as bugs. The first three aren't in README.

1. **Two thumbs at once press nothing.** At 390 by 844 on Market Lane no. 9, at 0:24, touch Left, and
   touch Satchel before lifting it. Both taps are lost, while the net's three seconds run on. A finger
   that rests on the scenery loses a tap on Right too. That's how the browser treats any button, but this
   game is played fast with two thumbs. The touches were emulated.
2. **Large text or a low window hides part of the screen.** With the browser's text at 24 pixels, at 390
   by 664, the watch covers about half of the barn's roof at 0:25 on that road, and the report runs off
   the right edge. With ordinary text, at 320 by 460 and 568 by 280, the satchel opens scrolled past some
   or all of "You stop by…". At 426 by 230 it opens with ten of its items out of view or cut off.
3. **An item's letter doesn't work with Shift, or on a Russian keyboard layout.** The satchel underlines a
   capital A, but Shift+A does nothing. The road is stopped, so it costs no renown.
4. **The record can be lost without a word,** in the three ways that README names. I saw each.
   - Open the page as it was at 92915db, before renown, and finish a walk there. The bests and the known
     roads go, and a walked road's link offers a first walk again.
   - Cut the last character off the saved record. The page starts from nothing, and offers no way back.
   - Set out in two tabs at once. One road wasn't recorded in 20 tries of 20 at the same millisecond, in 2
     at 5 milliseconds apart, and in none from 20. One player couldn't do that by hand.
5. **The comparison favors time.** A timed errand's chance is six seconds, and a place's or a creature's
   three. README says that this isn't allowed for, but the report just says "You remember best by time".
