# While You're Out, Hero

This is a game about remembering to do things at the moment they become possible. You sort quick
left-or-right signposts along a road, while villagers pile on errands such as "grab the speckled hen at
the next well". There's no quest log, nothing announces the right moment, and some errands are canceled
or changed on the way. At the castle you learn whether you remember best by place, by creature or by
time, and which dead errands you still did.

It's a web page of HTML and SVG, written in Stet. Stet's pages are experimental, and this one has been
tried only in Chromium, and not on a real phone.

## Running it

You need Stet, and Node 22.15 or later. The tests need Chromium too, and take several minutes.

    stet run --watch       # serves the game at http://127.0.0.1:8080
    stet prove             # proves the claims
    stet test --scripts    # runs the tests

## Playing

Choose a road on the first screen, and the hero walks by themselves. Each key has a button too.

| Key | What it does |
|-|-|
| ← → | Sorts the sign. Take the shorter way, trust the word over the shape, and disbelieve goblins. |
| Space or ↓ | Opens the satchel. Pick an item, or type its first letter, to run its errand. |
| Backspace | Takes back the item that you've just spent. |
| ↑ | Shows your watch for a moment. |
| Escape | Pauses. |

For a first walk, open <http://127.0.0.1:8080/?road=stroll-9>, which is Market Lane no. 9, and choose
"Walk the road you were sent". Leave the signs and the watch alone this time. Whenever a villager stops
you, read what they say and press their button.

| Time | What happens | What you do |
|-|-|-|
| 0:03 | Widow Marl asks you to net the black goat at the next barn. | |
| 0:12 | Reeve Tallow asks you to leave the coin at the red-roofed cottage. | |
| 0:24 | Granny Pippin asks you to feed the apple to the speckled goose. As she leaves, the goat and the barn come into view. | Press Space and N. |
| 0:27 | The reeve cancels his errand, so the cottage at 0:33 is only a temptation. | |
| 0:36 | Watchman Odo asks you to blow the horn in 45 seconds. | |
| 0:42 | The speckled goose goes by. | Press Space and A. |
| 0:51 | Odo comes back, and wants the horn in 15 seconds instead. | Count 15 seconds from when he leaves. |
| 1:06 | Nothing shows that the time has come. | Press Space and H. |

At 1:30 you reach the castle, which says "You remembered every errand" and "325 renown · Squire". That's
300 for three errands done and 50 for one rightly dropped, less 25 for the signs that ran out.

## The rules

### The road

There are three lengths of road, with 4, 8 or 12 errands, and 999 roads of each. A road is the same for
everyone. It passes a new scene, of one place and one creature, every three seconds.

The road, the watch and the signs stand still while a villager talks, the satchel is open or the game is
paused. A pause is free, so it hides the sign, the roadside and the line that says what you just did.
The game pauses by itself when its window loses the focus. A slow browser slows the road too, since a
frame moves it by a quarter of a second at most. A reload ends the journey, or closes its report,
without asking.

### Errands

You run an errand by spending its item, and you get one try. The satchel always holds the same twelve
things, so it's no reminder. An item that nobody has asked about yet is just put back.

Every live errand has exactly one chance, and no two chances overlap. For a place or a creature it's one
scene, and any look-alike differs in a detail that the villager stated. For a time it's six seconds, so
an errand that's due at 0:24 can be done from 0:21 to 0:26. When an errand is canceled or changed, its
old scene or time still comes by. Each request, changed or not, ends in one of five ways.

| Ending | When |
|-|-|
| Done | You spent the item at the chance of its latest wording, and the errand wasn't canceled. |
| Missed | You never spent the item, and the errand wasn't canceled. |
| Rightly dropped | You never spent the item, and the errand was canceled. |
| Wrongly done | You spent it at any time after it was canceled, or at the chance of a wording that had been changed. |
| Mistimed | You spent it at any other moment, even one that only just missed an old wording's chance. |

A villager who comes back and finds the item spent is too late. They say only that they came to change
or cancel the errand, and it stays mistimed. Its card in the final log has just the wording that you
heard, struck through, and says when they came. The card's words name no chance, and its timeline shows
only the chance of that wording.

### Taking an item back

After you spend an item, a line says what the hero did, and offers "Take it back" for two and a half
seconds on the watch. That opens the satchel where the hero now stands, with the item in it as if it had
never been used. The road, the watch and the signs don't go back.

The offer is hidden while the road is stopped. It ends early if you open the satchel, reach the castle,
or meet that item's own villager coming too late. An item that was only put back gets no offer.

### Renown

| For each | Renown |
|-|-|
| Right sign | +1, or +2 if it makes the streak 10 or more |
| Wrong sign | -3 |
| Sign that runs out | -1 |
| Look at the watch, unless it's already out | -2 |
| Satchel closed with nothing spent, or item put back or taken back | -5 |
| Errand done | +100 |
| Errand rightly dropped | +50 |
| Errand wrongly done | -50 |

Renown starts at 0, and may be negative. The road counts the first five rows. Errands are paid at the
castle, where a bill has one line for each row that happened. Your rank goes by renown for each of the
road's errands: Squire from 50, Knight from 90, Hero from 110, and otherwise Page.

The castle also compares the shares of live errands that you did by place, by creature and by time. Each
way has as many errands, and "the hen at the next well" counts as a place, since the well says when. The
comparison doesn't allow for a time's longer chance.

### Your record

The browser keeps your totals, your best renown for each length, and the roads that you know. "Forget my
journeys" clears all three, and is on the first screen once any road is known. The last screen names
your best only while the record still has it.

Only a finished first walk counts, since the log gives a road's answers away. A road is known from the
moment you set out, and walking it again is practice, as its link's button then says. The page picks no
known road until all 999 of that length are known. If another tab forgets the record during a first
walk, that walk still counts and makes its road known again, unless the other tab has finished the same
road first.

The last screen gives a link to the road. After a first walk it carries your renown, as in
`?road=stroll-9&beat=325`, and a friend's first walk from that link's button ends by saying who won. A
`beat` that isn't one to five digits, with or without a minus, is ignored.

If the record can't be saved, the first and last screens say so, and nothing comes up on the road. A
reload then loses what wasn't saved, so a walked road can count as new. A Mute that can't be saved also
lasts until a reload, and nothing is said. A saved record that can't be read is set aside without a
word, and one from a version without renown has totals but no known roads.

### Keys, taps and windows

A key that's held down counts once. While "Take it back" has the focus, Space presses it, as Enter does.
A click outside the satchel or the pause closes it, but doesn't send a villager away.

A tap on one of the road's buttons counts once, as the finger lifts, whatever other fingers are
touching. It's lost if the finger slides too far. When fingers share the screen, that's over 20 pixels.
A lone finger goes by the browser's own limit, and in Chromium a slide of 16 loses it. A tap that stops
the road first counts every other finger that's down on a button. If two would open a dialog, "Take it
back" wins, then Satchel, then Pause. The road can't be pinched to zoom, and a dialog's buttons need the
screen to themselves.

When a tap or a click brings up "Take it back", or presses it, a second one within 0.7 seconds and 20
pixels does nothing, whichever button is there by then. That's timed from the first lifting to the
second coming down. Keys are never delayed, and other quick taps on Left and Right all count.

The satchel always opens showing where you've stopped, and a villager showing what they ask. Whatever
doesn't fit is scrolled to. Dialogs, the first screen and the report grow with the browser's text.
What's laid over the road or the castle grows only where the window has room, so on a phone it stays as
it is.

## What is proved

The proofs are about the game's rules, and not the page around them. They hold unless the code panics or
never ends. Most are stated in promises.stet, session.stet, renown.stet and record.stet.

- **Roads are fair.** Each live errand has its one chance, after the villager's last word and before the
  castle. No chances overlap, even dead ones. Every other scene differs in a stated detail, and no other
  well comes before "the next well". This holds because each road is checked as it's made, by a check
  that's proved to accept just the fair ones. The planner that proposes them isn't proved, and panics if
  it finds none.
- **Errands end as the table says,** each in exactly one way. The item that you choose is spent at that
  moment if anyone has asked about it. It can't be spent twice, and no other errand is affected.
- **No scene or villager is skipped.** A villager stays until they're sent away, never repeats
  themselves, and is too late just when their item is spent. Neither your result nor your card rests on
  words that you didn't hear. The road, the watch and the signs stand still when the rules say.
- **Taking back follows its rules.** The offer lasts as long as they say, and costs exactly 5. The
  journey is then the same as if you'd never used the item. With no offer, asking does nothing.
- **Renown on the road gives nothing away,** since only the table's first five rows move it, and
  spending an item is free at any moment. The bill adds up exactly to the renown, with each request paid
  once, and the rank is as given.
- **The comparison counts only live errands,** and picks the way with the largest share done. The log's
  look-alikes are just the decoys for what you'd been asked at the time, up to the errand's chance or
  its cancellation, and it couldn't have been done at any of them.
- **A road counts at most once, and a best never falls,** in whatever order walks begin and end. A road
  is known before its walk begins. Only a first walk that reaches the castle is added, with its own
  figures, and it's the best if it's the first of its length or strictly higher. The page picks from
  unknown roads while there are any, and then from all but the last walk's number. All this is proved of
  the record that the page has in hand, and not of what's in storage.
- **When one of several fingers lifts, its tap counts and can't count again.** No other finger's tap is
  lost, or comes after the road has stopped. Following the fingers on the screen is only tested.

The compiler also checks three things about the page, by claims in app.stet.

- **Nothing on the road looks up the errands,** so no drawing, text or sound can hang on their chances.
  Only the last screen may, and the code that makes the road, brings a villager, spends an item or
  counts up at the castle. The check doesn't look inside those, at road.stet's own reading of its
  errands, or at a constant that's worked out in the build. New code could also keep an errand that it's
  handed while its villager talks. Only the tests of hints would catch those.
- **Nothing that's saved can put up Stet's notice of a failed save,** which would cover the road's
  buttons.
- **Stet's `Dialog` and `AlertDialog` are drawn only by way of road_dialog.stet,** apart from a
  yes-or-no question. That keeps out held keys and second taps, but the check can't see a `<dialog>` or
  a `<button>` that's written by hand.

## What is only tested

- **The page follows the rules.** That covers each key and button, the frame clock, the signs' right
  answers, the links, and all that the screens say and draw. One test plays whole games from nothing but
  the page's words, and gets every errand right.
- **The planner finds a road for all 2,997 links,** with a decoy before each place or creature and as
  many live errands for each way. Which way a request belongs to, and the random pick of a road, are
  only tested.
- **The page gives no hint.** Two roads with the same scenes and different errands must have the same
  text and notes at each frame, at four frames a second. They must have the same drawings in the middle
  of each scene, and throughout one chance. That goes by a list of attributes, so it can miss an
  attribute or a moment.
- **Each animal, landmark and item is drawn as itself.** A test knows each by one feature, or by its
  color in the source. How they look when painted was checked by eye.
- **Taps count as the rules say,** with every pair of the road's buttons under two fingers, and a second
  tap over each. The touches are Chromium's emulation.
- **Everything fits the seventeen windows in helpers/windows.json.** Nothing covers the sign, the
  creature or the road's buttons, nothing runs off the side, and a tap meant for the road can't leave
  the report. Large text, of 24 pixels, is tried on just one road, by test/large_text.mjs.
- **The record is saved once for each walk, two tabs work on the newest one, and only forgetting clears
  it.** A browser has no lock on its storage, so one of two saves within a few milliseconds could be
  lost, though the page saves only at a press or at the castle. A tab that still runs a version without
  renown would drop the bests and the known roads when it saves.

## The code

It's all in site/src. A view's styles are in the .css file beside it, and the shared ones in
site/style.css.

| Part | Files |
|-|-|
| The rules, which have no views or vars | scene, cue, errand, road, journey, signposts, deed, session, report, renown, record and promises |
| Making a road | route, planner, scenery and atlas |
| Sentences | villagers, words, epilogue and challenge |
| From a press to a move | controls has the keys, and taps follows a tap from start to end. They use move, spot, fingers, two_thumbs, second_tap and road_dialog. |
| The page's state | game, saved_record, sound and speaker |
| Screens | title, highway and ending, with their parts, and the drawings in art/ |
| Tests | Each .tests file is named for what it checks, and what they share is in helpers/. |

Make a new button on the road from `RoadButton`, and a new dialog from `RoadDialog` or
`RoadAlertDialog`.

The page uses Stet's look, icons, dialogs and shortcuts, and extra/data_table for the bill. It leaves
out three parts that might have fit. A toast stays above a dialog, where it hides part of the satchel on
a phone, and its time doesn't stop with the road, so the line that says what the hero did is the page's
own. The final log is a list of illustrated cards with nothing to sort or filter, so it isn't a table.
And extra/gestures tells of a tap only when one pointer is down, so two_thumbs.stet follows the fingers
itself.
