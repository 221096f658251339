# Reviews

## 2027-01-09, at 7057b1e

One bug was found. The program wasn't changed.

### What was tried

All of it was on the built site, in Chromium, with mouse, touch and key events.

- Four whole weeks, played by a bot for profit, for hoarding and at random: 742 deals, 421 loops
  that weren't closed, early days and reloads. The purse, barrow, pile, profit, debt, saved week and
  account all matched a separate model, and the tips came true. The largest delivery was 204.
- Double presses, two thumbs, turning the phone during a drag, Caps Lock, every way out of a pause,
  a hidden tab, dark mode, reduced motion, and windows from 320x454 to 1920x950.
- Two windows on one week, storage that's full, blocked, cleared or damaged, and a killed browser.

### Bugs

**1. On a short upright screen, a tap on a trader can make a deal that nobody asked for.**

- *Input.* In a window of 375x553, about what a small phone leaves between its browser's bars, start
  a week. Tap Ida. Then tap the inner edge of Cora's green glove, at (228, 209). With a mouse, click
  at (229, 204).
- *Right answer.* Cora joins the loop, and the purse stays at 20. README.md says that you tap
  traders and then press "Shake on it", and that a loop which changes the barrow waits for that.
- *What it did.* It closed the loop with Ida alone: the purse fell to 5 and the barrow took 3 spring,
  which can't be undone. That happened on every try. "Shake on it" lies over 7 pixels of Cora there,
  including part of the glove that gives her count.
- *Worse, one tap can be enough,* with nobody in the loop and no button in sight. On a week's
  Wednesday at that size, Cora was selling 3 autumn at 1. One touch on her glove, at (232, 210),
  gave "Deal! You paid 3 coins. Your barrow took 3 autumn." A single touch made a deal in three of
  six tries on that glove's inner half, at 375x553 and 360x560.
- Taps on Cora also made deals at 360x560 and 320x454. They didn't at 360x640 or 390x664.

### For the owner to decide

Each of these was seen. None is counted as a bug, and README.md already allows most of them.

- **A browser that's killed can lose a day that had counted.** Monday's evening said "Tuesday opens
  with 27 coins". Chromium was killed ten seconds after the bell, and then offered Monday with 20.
- **Two tabs whose bells ring together both show the day as counted.** One showed +12 and the other
  +9. The +9 was kept, and neither said "This day didn't count".
- **The pause can promise a day that won't count.** After another tab had counted Monday, it said
  "Keeps the day, with a profit of −18", and the evening then said that the day didn't count.
- **Friday's account is easily lost.** After a reload on Friday evening, there's no way to see it.
- **A damaged week takes the best week with it, without a word.** With the saved debt off by one,
  "Best week +950" was gone, and "Start a week" replaced the unfinished week without asking. Nothing
  in the game itself was seen to damage a save.
- **A tip can promise more than a price moves.** On "spring up 3", a buyer at 8 went only to 9.
- **The sound button can cover the barrow's figures.** It does at 320 pixels wide with 2 of each
  season, and just touches them at 360 with 22 spring, 125 autumn and 39 winter.
