# While You're Out, Hero

A game about remembering to do things. You sort quick left-or-right signposts along a road, while
villagers pile on errands such as "grab the speckled hen at the next well". There's no quest log,
nothing announces the right moment, and some errands are canceled or changed on the way. At the
castle you learn whether you remember best by place, by creature or by time, and which dead errands
you still did.

It's a web page of HTML and SVG, written in Stet. Stet's pages are experimental, and this one has
only been tried in Chromium.

    stet run --watch    # serves it at http://127.0.0.1:8080, with Node 22.15 or later
    stet prove          # proves the claims
    stet test           # runs the tests, some of them in Chromium. --scripts adds the one of large text

## How to play

| Key | Does |
|-|-|
| ← → | Sorts a sign: take the shorter way, trust the word over the shape, and disbelieve goblins |
| Space or ↓ | Opens the satchel. Pick an item, or type its first letter, to run an errand |
| Backspace | Takes back the item that you've just spent, for a moment |
| ↑ | Shows your watch for a moment |
| Escape | Pauses, and hides the sign and the roadside |

Each has a button too. While "Take it back" has the focus, Space presses it, as Enter does.

There are three lengths of road, with 4, 8 or 12 errands, and 999 roads of each. The last screen gives a
link to the road that you walked. Your totals, your bests and the roads that you know are kept in the
browser.

## Taps

**A tap on any of the road's buttons counts once, whatever another finger is touching.** That includes
"Take it back", Mute and Pause. It counts when the finger lifts, unless that has slid too far. When fingers
share the screen, that's over 20 pixels. A lone finger goes by the browser's own limit, and in Chromium a
slide of 16 loses the tap.

- **A tap that stops the road first counts any other finger that's down on a button,** which would be
  too late when it lifts. If two would open a dialog, "Take it back" wins, then Satchel, then Pause.
- **The road can't be pinched to zoom,** since the browser would then take every finger.
- **A dialog's buttons need the screen to themselves,** as on any page. The road waits meanwhile.

**When a tap brings up "Take it back", or presses it, a second tap within 0.7 seconds and 20 pixels of the
first does nothing.** That's timed from the first lifting to the second coming down. A click is a tap. Keys
aren't delayed, and quick taps on Left and Right all count. The page can't know what you meant, so a second
tap that's later or farther off presses whatever is there, and one that you did mean has to be made again.

- **The rule goes by the spot, and not by the button that's there.** If the item that you chose lay over
  Left or Right, a second tap on that spot doesn't answer the sign.

## Small windows and large text

- **The satchel always opens showing where you've stopped,** and a villager showing what they ask. Whatever
  doesn't fit the window is scrolled to.
- **Dialogs, the first screen and the report grow with the browser's text.** What's laid over the road, or
  over the castle, grows only where the window has room, since the drawing under it can't. On a phone, the
  road looks the same with large text as with ordinary.

## Taking an item back

After you spend an item, a line says what the hero did, for two and a half seconds on the watch. Its
"Take it back" button, or Backspace, opens the satchel again where the hero now stands, with the item
in it as if it had never been used. The road, the watch and the signs don't go back. It costs 5 renown
each time, and closing that satchel with nothing spent costs another 5.

The offer is hidden while the road is stopped, and its time stands still. It ends with the line, when
you open the satchel, or at the castle. An item that was only put back gets no offer.

**The offer also ends if that item's own villager comes too late,** and says "What's done is done" in
place of their news. Any other villager only hides the offer.

## Renown

| For each | Renown |
|-|-|
| Right sign | +1, or +2 if it makes the streak 10 or more |
| Wrong sign | -3 |
| Sign that runs out | -1 |
| Look at the watch | -2 |
| Satchel closed with nothing spent, as when an item is put back or taken back | -5 |
| Errand done | +100 |
| Errand rightly dropped | +50 |
| Errand wrongly done | -50 |

It starts at 0, and may be negative. The road counts the first five rows, and errands are paid at the
castle, where a bill lists each row that happened. Asking for the watch while it's out does nothing,
and a pause is free. Rank goes by renown for each of the road's errands: Squire from 50, Knight from
90, Hero from 110, and otherwise Page.

- **Only a first walk counts,** since the log gives a road's answers away. A road is known from the
  moment you set out. Walking it again is practice, which changes neither bests nor totals. The page
  picks no known road until all 999 of that length are known.
- **Each length keeps its best** finished first walk. "Forget my journeys" clears the totals, the bests
  and the known roads.
- **After a first walk, the link carries your renown,** as in `?road=stroll-9&beat=325`. A friend's first
  walk from that link's button ends by saying who won. A `beat` that isn't one to five digits, with or
  without a minus, is ignored.

The ticket left these open:

- **A pause also hides the line that says what the hero just did,** since it names the roadside.
- **Right signs are one row of the bill,** whether they paid 1 or 2.
- **A link's button says "Practice" for any known road,** with or without a `beat`.
- **"Forget my journeys" is on the first screen once any road is known,** even with no totals.
- **A first walk that's under way when another tab forgets** still counts, and makes its road known
  again. If that tab has walked the same road to the end by then, it's practice.
- **"Your best is 325." follows the record,** so it goes if the best is forgotten on that screen.
- **A save of the record that fails is told on the first and last screens,** and no notice of a failed
  save ever comes up on the road. If Mute can't be saved, it works until a reload, and nothing is said.
- **Roads that were walked before there was renown aren't known,** since only their totals were saved.

## What the brief left open

- **An errand is run by using its item.** The satchel always holds the same twelve things, so it
  isn't a log. Each errand gets one try, and a spent item stays spent unless it's taken back. An item
  that nobody has asked about yet is just put back.
- **A scene lasts three seconds,** and a timed errand's chance six. One that's due at 0:24 is done
  while the watch shows 0:21 to 0:26. The road and the watch stand still while a villager talks, the
  satchel is open or the game is paused. Opening the satchel takes no time.
- **A changed errand is still one request.** It's done by its new wording, wrongly done by its old
  one, and mistimed anywhere else. So a near miss at the old wording is mistimed, and isn't a dead
  errand done. The page can't know what the player meant.
- **A canceled errand** is wrongly done if it's run at any time after the news, and mistimed if it
  was run before. A dead wording's scene or time still comes by, as a temptation.
- **A villager who finds the item already spent comes too late.** They still stop the road, but say
  only that they came to change or cancel the errand, with no new wording. It stays mistimed.
  Its card in the log has just the wording that was heard, struck through, and says when they came.
  The card's words name no chance, and its timeline has only the heard wording's.
- **The comparison** is the share of live errands that were done, and each way has as many as the
  others. "The hen at the next well" counts as a place, since the well says when. A time's longer
  chance isn't allowed for.
- **A reload ends the journey,** or closes its report, without asking.

## The rules that it keeps

These are proved, unless the code panics or never ends. Most are stated in promises.stet, session.stet,
renown.stet and ledger.stet.

**The proofs are about the game's rules, and not the page around them.** That each key and button makes
the right move, and that the words, pictures and figures on the screen are the rules' own, is only tested.

Errands:

- **Every live errand gets exactly one proper chance.** It comes after the villager's last word and
  before the road ends. The errand is done if its item is spent then and isn't taken back, and in no
  other way. No other well comes before "the next well".
- **Two chances never overlap,** counting those of canceled and changed requests too.
- **A decoy differs from the request in at least one stated detail.** So does every other scene, apart
  from the chance itself.
- **Each request ends in exactly one of the five categories.** Nobody is blamed for leaving a
  canceled errand, praised for running one, or marked "wrongly done" before hearing the news.
- **The item that you choose is the one that's spent,** at that moment, if anyone has asked about it. No
  other errand is affected, and an item that's spent can't be used again.

The first three hold because every road is checked when it's made, by a check that's proved to accept
just the fair ones. The planner that proposes roads isn't proved, and panics if it finds none. A test
plans all 2,997 roads that the page offers.

The road and its villagers:

- **No scene and no villager is skipped.** Every request, cancellation and change has its villager, who
  stays until they're sent away, and doesn't come back to repeat it.
- **A villager whose item is already spent says only that they're too late.** Any other gives their news.
- **You're never judged by a request that you didn't hear,** and your card in the log isn't based on one.
- **The road, the watch and the signs stand still** for the satchel, a pause or a villager.

Taking an item back:

- **Each item that you spend is offered back** while you walk, for 2.5 seconds on the watch. The offer
  ends sooner only if you open the satchel, the journey ends, or that item's own villager comes. Once
  they've found it spent, it never comes back.
- **A use that's taken back leaves no mark.** The categories and the cards are worked out from a journey
  that's the same as if you'd never used the item.
- **Taking back costs exactly 5,** whatever the item and the moment, as a satchel closed with nothing
  spent. It opens the satchel, doesn't count as a grab for something that nobody asked about, and leaves
  the road, the watch and the signs alone. With no offer, it does nothing.

Fingers:

- **When one of several fingers lifts, its tap counts, and can't count again.** No other finger's is lost
  or comes after the road has stopped. Following the fingers on the screen is only tested, in Chromium's
  emulation of touch, with every pair of the road's buttons.

Renown and the report:

- **On the road, renown never gives away a chance, or how an errand went.** It starts at 0, and moves
  only by the first five rows of the table above. Spending an item is free at any moment.
- **The bill adds up exactly to the renown.** That's what the road counted, plus each request's pay, once,
  by its category. The bill has each row of the table that happened, and the rank is as given above.
- **The comparison counts only live errands,** and picks whichever of place, creature and time had the
  largest share done. Which of the three a request belongs to is only tested.
- **An errand's look-alikes in the log** are just the decoys for what you'd been asked at the time, up to
  its chance or its cancellation. The errand couldn't have been done at any of them.

Your record:

- **A journey reaches the castle at most once,** and never if it's given up. Only one that gets there is
  added to the totals, and with its own figures.
- **A road counts at most once, and a best never falls,** in whatever order walks begin and end. A road
  is known before its walk begins, and practice changes nothing. Any other finished walk is added, and
  is the best if it's the first of its length or strictly higher.
- **The page picks from roads that aren't known,** until all of that length are. Then it picks from all
  but the last walk's number. The random draw is only tested.

Those three are proved of the record that the page has in hand. It's only tested that the page adds each
walk once and saves it, that two tabs both work on the newest record, and that only "Forget my journeys"
clears it. If a save fails, a reload loses what wasn't saved, so a walked road can count as new. A saved
record that can't be read is set aside, and the page starts a new one without a word.

A browser has no lock on its storage, so one of two saves within a few milliseconds could be lost. The
record is saved only at a press or at the castle, and a window that loses the focus pauses. A tab that
still runs the page from before renown would drop the bests and known roads when it saves.

**Everything that's saved has Stet's notice of a failed save turned off,** by a claim in site/src/app.stet.
That the road then stays clear is tested with the storage full.

The compiler checks this one, by the claims in site/src/app.stet:

- **Nothing on the road looks up the errands,** so no drawing, text or sound can hang on their chances,
  by any attribute or at any moment. Only the last screen may, and the code that makes the road, brings
  a villager, spends an item or counts up at the castle.

That check has limits. It doesn't look inside those exceptions, at road.stet's own reading of its
errands, or at a constant that's worked out in the build. And the page is handed an errand while its
villager talks, so new code could keep that and hint from it. Only the test of hints, below, would
catch those, and it can miss an attribute or a moment.

These are only tested:

- That the planner puts a decoy before each place or creature, and gives each way as many live errands,
  on all 2,997 roads.
- That the villagers' words and the scenes' names agree with the rules. A test plays whole games
  from nothing but the page's words, and gets every errand right.
- That each animal, landmark and item is drawn as itself, with the right coat or roof. A test knows each
  by one feature, or by its color in the source. How those look when painted was checked by eye.
- That a held key counts once. And in sixteen sizes of window, that nothing covers the sign, that the
  offer covers neither the creature nor the road's buttons, and that a tap meant for the road or for
  "Take it back" can't leave the report.
- That the page shows no log, and no hint that gets past the compiler's check. Two roads with the
  same scenes and different errands must have the same text and notes at each frame, at four frames a
  second. They must have the same drawings in the middle of each stop, and at each frame of one
  chance. That goes by a list of attributes, and nothing may have an inline style.
- That the satchel and a villager open showing their line, in eighteen windows. And in seventeen, with the
  browser's text at 16 and at 24 pixels, that nothing on the road is covered and nothing runs off the side
  of any screen. That's by test/large_text.mjs, on one road.
- That a second tap does nothing, by finger and by mouse, over each of the road's buttons.
- That a pause hides the sign and the roadside, and that the bill and the bests fit sixteen windows.
- The link's `beat`, and who is said to have won.
- The keys, the buttons, the frame clock, the signs' right answers, the saved totals, and all that the
  first and last screens say and draw.

## The code

It's all in site/src.

| Part | Files |
|-|-|
| Rules | scene, cue, errand, road, journey, signposts, session, report, renown, ledger, fingers and promises |
| Making a road | route, planner, scenery and atlas |
| Sentences | villagers, words, epilogue and challenge |
| State | game, record, taps, sound and speaker |
| Screens | title, highway and ending, with their parts, and the drawings in art/ |

The page uses Stet's look, icons, dialogs and shortcuts, and extra/data_table for the bill. It
leaves out a part in three places where one might have fit. A toast stays above a dialog, where it hid
part of the satchel on a phone, and its time doesn't stop with the road. So the line that says what
the hero did, with its button, is part of the road's screen. And the final log is a list of
illustrated cards with nothing to sort or filter, so it isn't a table. And extra/gestures tells of a tap
only when one pointer is down, so fingers.stet follows the fingers itself.
