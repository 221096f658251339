# Reviews

## 2027-01-09, at 7057b1e

One bug was found. The program wasn't changed.

### What was tried

All of it was on the built site, in Chromium, with mouse, touch and key events.

- Four whole weeks, played by a bot for profit, for hoarding and at random: 742 deals, 421 loops
  that weren't closed, early days and reloads. The purse, barrow, pile, profit, debt, saved week and
  account all matched a separate model, and the tips came true. The largest delivery was 204.
- Double presses, two thumbs, turning the phone during a drag, Caps Lock, every way out of a pause,
  a hidden tab, dark mode, reduced motion, and windows from 320x454 to 1920x950.
- Two windows on one week, storage that's full, blocked, cleared or damaged, and a killed browser.

### Bugs

**1. On a short upright screen, a tap on a trader can make a deal that nobody asked for.**

- *Input.* In a window of 375x553, about what a small phone leaves between its browser's bars, start
  a week. Tap Ida. Then tap the inner edge of Cora's green glove, at (228, 209). With a mouse, click
  at (229, 204).
- *Right answer.* Cora joins the loop, and the purse stays at 20. README.md says that you tap
  traders and then press "Shake on it", and that a loop which changes the barrow waits for that.
- *What it did.* It closed the loop with Ida alone: the purse fell to 5 and the barrow took 3 spring,
  which can't be undone. That happened on every try. "Shake on it" lies over 7 pixels of Cora there,
  including part of the glove that gives her count.
- *Worse, one tap can be enough,* with nobody in the loop and no button in sight. On a week's
  Wednesday at that size, Cora was selling 3 autumn at 1. One touch on her glove, at (232, 210),
  gave "Deal! You paid 3 coins. Your barrow took 3 autumn." A single touch made a deal in three of
  six tries on that glove's inner half, at 375x553 and 360x560.
- Taps on Cora also made deals at 360x560 and 320x454. They didn't at 360x640 or 390x664.

### For the owner to decide

Each of these was seen. None is counted as a bug, and README.md already allows most of them.

- **A browser that's killed can lose a day that had counted.** Monday's evening said "Tuesday opens
  with 27 coins". Chromium was killed ten seconds after the bell, and then offered Monday with 20.
- **Two tabs whose bells ring together both show the day as counted.** One showed +12 and the other
  +9. The +9 was kept, and neither said "This day didn't count".
- **The pause can promise a day that won't count.** After another tab had counted Monday, it said
  "Keeps the day, with a profit of −18", and the evening then said that the day didn't count.
- **Friday's account is easily lost.** After a reload on Friday evening, there's no way to see it.
- **A damaged week takes the best week with it, without a word.** With the saved debt off by one,
  "Best week +950" was gone, and "Start a week" replaced the unfinished week without asking. Nothing
  in the game itself was seen to damage a save.
- **A tip can promise more than a price moves.** On "spring up 3", a buyer at 8 went only to 9.
- **The sound button can cover the barrow's figures.** It does at 320 pixels wide with 2 of each
  season, and just touches them at 360 with 22 spring, 125 autumn and 39 winter.

## 2027-01-09, at b0bc1f7

No new bug was found. The program hasn't changed since the review above, so its bug is still open.

### What was tried

All of it was on the built site, in Chromium. Touch was emulated.

- The proved rules on prices, witnesses, the newsboy and rests, against a separate model that read
  the page at every tick. Over 30 single days, with 713 deals, 528 refusals and 564 changes of
  price, every price was explained by what that trader had heard or seen. Every rest lasted a full
  second, and the fingers always matched the signal.
- Where a second press lands once the first has changed the screen, on 20 sizes. Double taps didn't
  start a week over, skip Friday's account or make a deal, even where the buttons line up.
- Broad fingertips, long presses, flicks, Ctrl and Alt, other keyboard layouts, large fonts, forced
  colors, phones on their side, and the clock on a processor that's 20 times slower.
- Leaving the site and coming back, a frozen tab, storage that fills up midweek and is then freed,
  and an update from d45bf67 while a tab was in the middle of a week's day. Those days all counted.

### For the owner to decide

Each of these was seen. None is counted as a bug.

- **"Shake on it" can ignore a tap that follows a quick drag.** On Tuesday at 390x800, flick from Ida
  to Agnes and back, and lift the finger while it's moving. The ticket asks for "Shake on it", but a
  tap a quarter of a second later did nothing, in three tries of three. After the fastest flicks, a
  tap was still lost at 0.8 seconds. A bare page does the same, so try it on a real phone.
- **A double tap on "Back to the pit" can change the loop.** The second tap reaches a trader who's
  under the button. At 390x800, at (70, 232), it let Ida go. At 375x553 it roped Horace into a loop
  that had canceled out. Nothing was traded.
- **Enter doesn't shake after a pause that was opened with the mouse.** Rope Ida in, click Pause,
  click "Back to the pit" and press Enter: the game pauses again. After a click on the sound button,
  Enter switches the sound.
- **The bar counts down to stars that turnips rule out.** On a Monday with a profit of 78 and 8
  turnips, it said "2 to go" over one star. Two more coins wouldn't have earned another, and only the
  evening said why.
- **A reload loses the day's deals without asking,** as README.md says, though "Go home early" would
  have kept them.
- **With storage full, the evening still says what tomorrow opens with.** It said Thursday, and a
  reload offered Wednesday. A notice does say that nothing was saved. At 390x664 that notice then
  covers the ticket's lines until it's dismissed.
- **Letter keys do nothing on a Cyrillic layout.** The key for Ida, which types "ш" there, roped
  nobody in.
