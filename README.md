# Fingers in the Pit

This is a game for the browser. Ten traders stand round a turnip pit, shouting and signaling with
their fingers. You draw a loop through those whose wishes cancel out, and keep the difference.
Whatever you still hold at the bell is delivered to your house.

It's written in Stet, whose pages are experimental, and it has been tried only in Chromium.

## Your first deal

Run this in the project's folder, and open http://127.0.0.1:8080.

    stet run --watch

1. Press "Monday". You have 20 coins, and the clock waits for your first deal.
2. Click Ida, who sells 3 spring turnips at 5 each, and then Cora, who buys 3 at 7. Your ticket adds
   up the loop:

       Ida sells 3 spring at 5    −15
       Cora buys 3 spring at 7    +21
       Bounty for 2 traders        +1
       The difference              +7

3. Press "Shake on it". The ticket says "Deal! You kept 7 coins.", and your purse holds 27.

## The rules

**A point that begins in bold is proved,** within [the limits below](#where-the-proofs-stop). The
plain paragraphs are only tested.

### Drawing a loop

A finger is one, and the thumb is five. A colored glove counts turnips of one season, and a white
one is the price of each. A swapper names no price, and gives what's on the left glove for what's on
the right. From Wednesday the numbers aren't written on the gloves, unless you turn them on under
"How to play".

A tap only ropes a trader in or lets them go, and "Shake on it" closes the loop. A press that moves
over 15 pixels is a drag, whose rope catches only the head, the body and the middle of the board, so
it may miss fingers or catch a bystander. Drag back to the first trader and let go to close a loop
whose turnips cancel out. One that would change your barrow stays drawn while the clock goes on, for
you to change, drop or shake on. A drag is over if a key or a button takes anyone out of the loop.

A trader's initial ropes them in, Enter shakes, Escape drops the rope, and P begins or ends a pause.
The letters work with Shift too. Enter presses a button that you've reached by Tab, but not one that
you've clicked, and the Enter that ends a pause never shakes. If you reach Pause by Tab and press it
with a key, it has the focus again however the pause ends.

- **Each number from 1 to 9 has fingers that add up to it.**
- **Only you change the loop,** until the bell drops the rope. It holds each trader to the signal
  that they were roped in on, until they're let go. A key, or a press, move or release of the
  pointer, does one thing at most: it ropes one trader in, lets one go, drops the rope or tries to
  close the loop.
- **Letting go of a drag never changes your barrow,** in any season.

### Deals

- **A deal completes for everyone in it, or for nobody.** The loop that you drew goes through if
  there's time on the clock, it has at least one trader, each is making the signal that they were
  roped in on, and your purse and barrow cover any shortfall. Otherwise nobody trades, and the
  reason that's given is true.
- **A changed signal breaks the loop,** even if it's in your favor, and trying to close a broken
  loop drops it whole. It holds again if you first let that trader go and rope them in anew, or if
  they return to the very same signal.
- **No trader pays more or receives less than they signaled.** Each one in the loop gets exactly
  their signal, so a lot is traded whole, and nobody else's goods move. You get the difference, with
  any spare turnips going in your barrow for a later loop. If the turnips cancel out, you also get a
  bounty of a coin for each pair of traders.
- **Only a deal changes your purse or barrow** during a day, and neither goes below zero.
- **Quantities and money are whole numbers.** During a day no turnip is made or lost, and the only
  new coins are the bounties.

### Traders and news

- **Traders revise their prices only from what they've witnessed.** A price depends only on the
  trader's opinion of that season and their fixed margin, and is within that margin of the opinion.
  News changes an opinion only when the newsboy reaches that trader, and only for his story's
  season. A deal changes only the opinions of those in it and next to them, by a coin at most,
  toward a price that they saw for that season. A resting trader still hears and sees.
- **The newsboy reaches everyone.** Every bulletin breaks when it's due, and each trader takes it in
  as he gets to them. Nothing cuts his round short, and no day ends, even one that you leave early,
  until all ten have heard its last bulletin.
- **Hands stay up for their time, and then rest.** They come down sooner only for a deal, for the
  bell, or when a swapper hears that what they offer has become dearer. They then stay down for a
  full second of the day's clock.

Nobody needs a rest at the opening, and hands do go up again after one. A price stops at 1 or 9,
whatever the story says, since it has to fit on a hand.

### A day

A day takes two minutes at most, and a single day starts with 20 coins. Monday and Tuesday open with
a lesson. The clock stops for a pause, and for as long as the device is frozen. The bar counts down
to your next star, or says "Empty the barrow" while you have one star and any turnips. The browser
keeps each day's best and the two settings. "Give up the day" or a reload loses the day.

Once any lesson's deal is made, the pause gives your profit after carting, and offers "Go home
early". That rings the bell at once and drops any loop. The skipped time's news still breaks, and
the paper ends on the last bulletin. The day counts like any other, and only the evening says what
the clock showed.

- **The cart's load is exactly what was in your barrow,** season by season. A day's profit is what
  the purse gained since the morning, less a coin for each of those turnips, and having any limits
  you to one star.
- **Going home makes no deal.** It leaves your purse, barrow, deals and profit as they were,
  whatever loop is drawn. It notes the time, takes the clock to 0:00 and brings every hand down. No
  loop closes after it, and it plays no sound but the bell's.

### A week

"Start a week" plays Monday to Friday in order, from 20 coins and an empty barrow. Each later day
opens with what the night left, and its traders start afresh. Friday has its night too, and turnips
that are left after it are worth nothing. Its account lists the five days, and is shown once, in the
tab that counted Friday. The week's bests are saved at Friday's bell, and shown on the front page.

At 0:20 from Monday to Thursday, or in the evening if you left sooner, you're tipped off about
tomorrow's first headline. It's about a season that's traded today. The four tips are drawn at
random as the week starts, so a day that's played again has the same tip, with a new crowd and other
news.

The browser keeps the week from its start, and a day counts as its bell rings. Reloading or giving
up goes back to that morning, with the same story due. If another tab has counted the day or
replaced the week, or the week has been erased, the pause says why the day won't count, even in a
lesson or if it happens during the pause. The evening says that it didn't, and leads to whichever
day the saved week has come to. If the browser has no room, the week goes on until its tab is
reloaded. A saved week that can't be read, or whose books don't balance, is left out along with the
best week, and is replaced without asking.

- **Nothing goes astray overnight.** The carter charges for every turnip, even one that he has
  carried before. He takes that and any old debt from the purse, only at a bell, and what it can't
  cover stays owed without interest. Supper then uses up one turnip of each season that was
  delivered, and the rest are in the next morning's barrow.
- **The week's books balance.** Carting counts against its own day, paid or not, and paying an old
  debt doesn't count again. So the days' profits always add up to the purse, less any debt, less the
  20 that you came with. Profits of 310, 620 and 930 earn the week's stars. Any turnip at Friday's
  bell limits it to one, but earlier ones don't. The bests are the most profit and the most stars of
  any finished week.
- **The tip comes true, and is yours alone.** The newsboy sets out with it at the usual time of the
  first bulletin, whatever prices have done and however early you go home. The traders open as they
  would have without it, and it moves no price until he reaches them.
- **A week's day counts once.** It counts if the saved week is still as it was that morning, and not
  otherwise.
- **Single days and weeks are saved apart.** A day that's marked as single never changes a week, and
  one that's marked as a week's never changes a single day's best.
- **Starting over asks first,** if the page finds an unfinished week.

## Where the proofs stop

- They say nothing of what's drawn, so a signal in these rules is the one in the game's memory.
  Tests read back the fingers, gloves, marks, ticket, rope, newsboy, pile and every figure on the
  screen. They read the markup, so a style sheet could paint over a color unnoticed.
- They don't say that a press does what you meant, or where it lands. "One thing at most" leaves out
  the buttons, and the markup that passes each event on. There the compiler checks only which parts
  of the page can rope in, let go, drop or close.
- They wouldn't notice the page swapping a day for a new one. The compiler checks that only the
  front page and the evening can ask for one, and that only the pause can go home early.
- They go by the game's own clock. It's only tested that the page keeps real time when its timers
  are late, that it rings the bell, and that nobody trades or rests during a pause.
- They don't cover saving and loading. It's only tested that each day is marked correctly, that the
  week is handed what the bell found, that an unfinished week is found, and that the next day opens
  from it. If two tabs' bells ring within milliseconds, both may show the day as counted, though
  only one is kept. A browser that's killed may lose a day that has just counted.
- They don't rule out a crash or a hang. That the newsboy has a story is checked as the game runs.

These are also only tested:

- The pause and the evening agree on the profit, and on whether the day counts.
- Each story moves its headline's season the way that it suggests, and a tip doesn't sway what
  traders ask for before it breaks. Tests also fix each day's number of bulletins and its stars'
  targets, a trader's exact price, and which way a witness moves between two prices.
- The crowd's sets of wishes cancel out, and a quick bot earns three stars on each day, on a few
  seeds. That bot set the days' targets, and not people playing.
- "Shake on it" covers nobody and is at least 44 pixels each way, in 52 windows from 320x454 upright
  and 568x270 on its side. A tap on a trader closes no loop, even if it wobbles or that button ends
  up under it.
- The ticket's total and verdict stay in view on nine sizes of screen, while its lines scroll. An
  upright screen has the sum on the handshake instead of a total, and in a week it keeps room for
  the tip all day, so that the pit stays put.
- Nothing overlaps on a week's screens at 1280x800, 390x800, 360x640 and 844x390. The pause's
  buttons and profit are in view on seven sizes, every lasso is whole, and "Empty the barrow" takes
  no room from the bar's other figures.

A screen reader's click has been tried only by hand, through Chromium's accessibility interface. The
sounds run in a test, but nobody has listened to them.

## Known limits

- The letter keys need a Latin layout.
- A tap just after a fast flick may be lost, and touch has only been emulated.
- A double tap on "Back to the pit" can reach the trader under it.
- At 320 pixels wide, the sound button can cover the barrow's figures.
- At 568x270, a week's lesson with a tip and a debt cuts off the ticket's verdict.
- If the saved week is erased during a day, the evening still blames another tab.

## The code

    stet test --scripts   # runs the tests, some of which need Chromium and Python
    stet prove            # proves the claims
    stet release          # writes the site to site/dist

The code is all in site/src, where a file's styles and tests are beside it. The tests share
helpers.tests, and test/clock.py times a day in the built site.

| Part | Files |
|-|-|
| The rules, with no vars or views | goods, signal, opinion, trader, deal, market, promises, session, early, reckoning, night, week, diary |
| What happens in a day | day, crowd, newsboy, lesson |
| State and input | game, gesture, keys, memory, screen, sound |
| Screens | app, front, trading, pause, home (the evening), account |
| Their parts | offer, handbook, bar, ticket, controls, handshake, bulletin, tip, guide, sheet, overnight, stars, words |
| Drawings and their geometry | pit, poster, floor, figure, face, hand, cast, colors, rope, payoff, cottage, pile, stage |

A day's claims are mostly in market.stet, session.stet and early.stet, and session.stet groups its
own under the rules' names. Those about input are in app.stet and gesture.stet, and those about a
week are in night.stet, week.stet and diary.stet. Spec functions, the figures in claims and the
tests' slow models repeat the code on purpose, so don't merge them with it.

The page uses Stet's look, icons, dialog and shortcuts, and extra/data_table for the week's account.
The ticket and the sums are short receipts with nothing to sort or filter, so they're lists and not
tables. What came of a deal is written on the ticket and not in a toast, which on a phone would
cover part of the game.
