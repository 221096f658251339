# Fingers in the Pit

A game for the browser. Ten traders stand round a turnip pit, shouting and signaling with their
fingers. You draw a loop through those whose wishes cancel out, and keep the difference. Whatever
you still hold at the bell is delivered to your house.

    stet run --watch      # serves it at http://127.0.0.1:8080
    stet test --scripts   # runs the tests, some of which need Chromium and Python
    stet prove            # proves the claims
    stet release          # writes the site to site/dist

It's written in Stet, whose pages are experimental. It has been tried only in Chromium.

## How to play

- **Read the hands.** A finger is one, and the thumb is five. A colored glove counts turnips of one
  season, and a white one is the price of each. A swapper gives what's on the left glove for what's
  on the right.
- **Draw a loop.** Drag through traders and back to the first, or tap them and press "Shake on it".
  On a keyboard, a trader's initial ropes them in, Enter shakes, Escape drops the rope, and P
  begins or ends a pause. The letters work with Shift too. Enter presses a button that you've
  reached by Tab, but not one that you've clicked, and the Enter that ends a pause never shakes.
- **A tap on a trader only ropes them in or lets them go.** "Shake on it" covers nobody, and is at
  least 44 pixels each way, in any window from 320x454 upright and 568x270 on its side.
- **Let go to deal,** if the loop's turnips cancel out exactly, in every season. If it would put
  turnips in your barrow or take any out, letting go trades nothing. The loop stays drawn and the
  clock goes on, and you can change the loop, drop the rope or press "Shake on it".
- **Play a single day, or a whole week.** Each day takes two minutes at most. Monday and Tuesday
  open with a lesson. From Wednesday the numbers aren't written on the gloves, unless you turn them
  on under "How to play".
- **The bar counts down to your next star.** While you have one star and any turnips, it says "Empty
  the barrow" instead.
- **Go home early,** from the pause, to keep the day without waiting for the clock. The pause says
  what its profit would be, after carting. The bell rings at once, and a loop that's still drawn is
  dropped. The time that you skip passes in an instant, in silence: nobody trades, but its news
  breaks and reaches every trader, and the paper ends on the day's last bulletin.
  The day then counts like any other, alone or in a week, and leaving costs nothing extra.
  The evening says what the clock showed, and nothing else records it. You can't go while a lesson
  is waiting for its deal. "Give up the day" loses the day instead.

## A whole week

"Start a week" plays Monday to Friday in order, each day once. Monday opens with 20 coins and an
empty barrow. Single days never change a week, and a week's days never change their bests.

- **Overnight,** in this order:
  1. The cart delivers everything in the barrow at a coin each, even turnips that it has carried
     before.
  2. The carter takes that charge, and anything already owed, from the purse. What the purse can't
     cover stays owed, without interest. He collects only at a bell.
  3. Supper uses up one turnip of each season that was delivered.
  4. The next day opens with the remaining coins and turnips. The traders start afresh.
- **A day's profit** is the purse at the bell, less that morning's purse, less that evening's
  carting, paid or not. Paying an old debt doesn't count again. Its stars follow the usual rules.
- **The tip.** From Monday to Thursday, at 0:20, you're told tomorrow's first headline. It's drawn
  at random, about a season that's traded today, and it always comes true at the usual time of the
  first bulletin, whatever prices have done, and however early you go home. Traders learn it only
  when the newsboy reaches them. The evening shows the tip even if you left before 0:20.
- **Friday's account** lists the five days. Profits of 310, 620 and 930 earn the week's three stars.
  Any turnip in the barrow at Friday's bell limits the week to one star, but earlier deliveries
  don't. The front page shows the best profit and the most stars of any finished week.
- **Coming back.** The browser keeps the week from its start, and a day counts the moment its bell
  rings. Reloading or giving up during a day goes back to that morning, with the same story due.
  Starting over asks first. If another tab has meanwhile counted that day or replaced the week, this
  tab's day doesn't count. Its pause says so and why, even if that happens during the pause, and its
  evening says so too.

## The rules that it keeps

These rules are proved, within the limits that are listed after them. The claims are mostly in
site/src/market.stet, session.stet and early.stet. Those about the player's input are in app.stet
and gesture.stet, and those about a week are in night.stet, week.stet and diary.stet.

- **A deal completes for everyone in it, or for nobody.** The loop that's closed is the one that was
  drawn. It goes through if there's time on the clock, it has someone in it, every trader in it is
  making the signal that they were roped in on, and your purse and barrow cover any shortfall.
  Otherwise nobody trades, and the reason for the refusal is true. A loop that's refused for a
  changed signal is dropped whole.
- **A broken loop holds again if its trader returns to the very same signal** before you try to
  close it, since everyone then gets what they signal.
- **Letting go of a drag never changes what's in your barrow.** Any deal that it makes cancels out
  in every season. That letting go makes a deal at all is only tested.
- **Only you change the loop.** A trader is held to the signal that they were roped in on until
  they're let go, and the clock changes nothing in the loop until the bell drops the rope. A key,
  or a press, move or release of the pointer, does one thing at most: it ropes one trader in, lets
  one go, drops the rope or tries to close the loop.
- **No trader pays more or receives less than they signaled.** Each one in the loop gets exactly
  their signal, and no other trader's goods move. You get the difference, and the bounty if the
  turnips cancel out.
- **Quantities and money are whole numbers,** by their types. During a day no turnip is made or
  lost, the only new coins are the Exchange's bounties, and your purse and barrow never go below
  zero.
- **Traders revise their prices only from news and deals that they've witnessed.** Each has an
  opinion of what a season is worth, and a fixed margin that they'll give away to get a deal. Their
  price for a wish depends only on those two, and is within that margin of the opinion. News changes
  an opinion only when the newsboy reaches that trader, and only for the season in his story. A deal
  changes only the opinions of those in it and next to them, by a coin at most, toward a price that
  they saw for that season.
- **The newsboy reaches everyone.** Every bulletin breaks when it's due. Once he has set out, nothing
  ends his round, and each trader takes in the news as he gets to them. No day ends, even one that
  you leave early, until he has taken its last bulletin to all ten.
- **Hands stay up until their time runs out,** unless the trader deals, backs out of a swap, or the
  bell rings.
- **Hands that come down stay down for a full second of the day's clock,** however they came down.
- **The cart's load is exactly what was in your barrow,** season by season. Profit is what the purse
  gained, less a coin for each of those turnips, and having any limits you to one star.
- **Going home makes no deal.** During a day, only a deal changes your purse or barrow. Ending the
  day early leaves them, its deals and its profit exactly as they were, whatever loop is drawn. It
  notes the time that the clock showed, takes the clock to 0:00 and brings every hand down, and no
  loop closes after it. It plays no sound but the bell's.
- **Each number from 1 to 9 has fingers that add up to it.**
- **Nothing goes astray overnight.** Each delivered turnip is eaten or is in the next morning's
  barrow, and supper is one of each season that was delivered. The carter is paid as much as the
  purse can cover, the rest is owed, and the purse never goes below zero.
- **The week's books balance.** After each evening the days' profits add up to the purse, less any
  debt, less the 20 that you came with. The week's stars and its bests follow the rules above.
- **A week's day counts once.** It counts if the saved week is still as it was that morning, and
  not otherwise.
- **The tip comes true, and is yours alone.** Today's tip is the story that's due tomorrow, and the
  newsboy sets out with it at the time of the first bulletin, even if you go home. The traders
  open just as they would have without it, and it moves no price until he reaches them. That it
  doesn't sway what they ask to trade in the meantime is only tested.
- **Single days and weeks are saved apart.** A day that's marked as part of a week is never saved as
  a single day, or the other way round. That each day is marked correctly is only tested.
- **Starting over asks first.** If the page finds an unfinished week, it starts another only after a
  yes. Finding that week is only tested, and one that can't be read is replaced without asking.

Where those proofs stop:

- **They say nothing of what's drawn.** In these rules, a trader's signal is the one in the game's
  memory. That the gloves and the ticket show that signal is only tested, as is every figure on the
  screen.
- **They don't say that a press does what you meant,** or which trader or button it lands on. "One
  thing at most" leaves out the buttons, and the markup that passes each event on. For those, the
  compiler checks only which parts of the page can rope in, let go, drop or close.
- **A day's rules wouldn't notice the page swapping that day for a new one.** The compiler checks
  that only the front page and the evening's screen can ask for a new day.
- **Going home is proved only as far as ending the trading.** The compiler checks that only the pause
  can do it, and that it never tries to close a loop. It's only tested that the bell then rings at
  once and the day is saved, that the paper shows the last bulletin, that nothing trades during a
  pause, and that the pause and the evening show the same profit.
- **Saving and loading are only tested.** That includes handing the week the purse and barrow that
  the bell found, and opening the next day from the saved week. If two tabs' bells ring within a few
  milliseconds, both may show the day as counted, though only one is kept. A browser that's killed
  may lose a day that has just counted.
- **They go by the game's own clock.** They don't say that the page keeps it ticking, or rings the
  bell when it runs out.
- **They don't rule out a crash or a hang.** A few things are checked only as the game runs, such as
  that the newsboy has a story to tell.

The rest is only tested:

- What the page shows. Tests count the drawn fingers, and read back each glove's color and emblem,
  the marks on those who have heard the news, the ticket, the purse, the barrow, the patience bars,
  the rope, the newsboy's place, the pile at the house and the final sums. In a week they read the
  debt, the night's figures, the offer to continue, the account, and the tip and when it shows.
- That nothing overlaps on a week's screens at 1280x800, 390x800, 360x640 and 844x390, and that the
  tip doesn't move the pit.
- That the pause's three buttons and its profit are in view on seven sizes of screen, that it doesn't
  offer going home during a lesson, and that an early day is saved just like a full one.
- That the ticket's total and verdict are in view, on nine sizes of screen, and that every lasso is
  whole, in both shapes of the pit.
- That the bar's count is just what the next star takes, and that "Empty the barrow" takes no room
  from its other figures.
- That the pause says a day won't count just when the evening then finds that it didn't.
- That a tap on a trader never closes a loop, even if it wobbles or "Shake on it" ends up under it.
  That button is measured in 52 windows, on a single day and in a week.
- That a pause doesn't count toward a rest, that nobody needs one at the opening, and that hands do
  go up again once it's over.
- Dragging, tapping, the keys, pausing and the saved records. A broken loop is closed by a drag, by
  the button and by Enter, to see that nobody trades.
- That the clock keeps real time when the browser's timers are late, which test/clock.py tries.
- That each story moves the season that its headline is about, the way that it suggests, and how
  many bulletins a day has.
- The exact price that a trader names, which way a witness moves on seeing prices on both sides of
  their own, and the profit that each of a day's stars takes.
- That the crowd's sets of wishes cancel out, and that a quick player can earn three stars on each
  day, which a bot tries on a few seeds.

Tests read the markup, so a style sheet could paint over a color unnoticed. No test sends a screen
reader's click. That has been tried by hand, through Chromium's accessibility interface.

The sounds run in a test, but nobody has listened to them. The days' targets were set by that bot,
and not by people playing.

## Where the brief was silent

- A single day starts with 20 coins. A lot is traded whole, and a loop may have just one trader.
- Spare turnips go in your barrow, and a later loop can use them. You can't sell what you don't have.
- A loop that cancels out exactly earns a bounty of a coin for each pair of traders in it.
- A changed price breaks a loop even if the change is in your favor. Let that trader go, and rope
  them in again.
- A passing rope catches only the head, the body and the middle of the board, so that it can pass
  between neighbors. It may miss a trader's fingers, or catch a bystander.
- A press is a tap until it has moved more than 15 pixels, and a drag from then on.
- A pause doesn't count toward a trader's rest, and nobody needs one at the opening. A resting
  trader still hears news and sees deals.
- The ticket's total and verdict stay in view, and its lines scroll if they don't fit. An upright
  screen has no total on its ticket, and shows a good loop's sum on the handshake.
- If a key or a button takes anyone out of the loop during a drag, the drag is over.
- If you reach Pause by Tab and press it with a key, it has the focus again after the pause, however
  that ends.
- The clock stops for a pause, and for as long as the device is frozen.
- While a lesson is waiting for its deal, the pause gives no profit either. It does say if the day
  won't count.
- A week's day doesn't count if the saved week has been erased meanwhile, and the pause says so.
- A swapper names no price, and backs out on hearing that what they offer has become dearer.
- At the bell each leftover turnip costs a coin to cart, and having any limits you to one star.
- The browser keeps each day's best and the two settings. A reload ends the day that's being played.
- A week's four tips are drawn as it starts, so a day that's played again gives the same tip. Its
  crowd and its other news are new.
- A tip's story can push a price to 1 or 9, where it stops, since it has to fit on a hand.
- Friday has its carter and its supper too, so the final purse is what's left once he's paid.
  Turnips that are left after Friday are worth nothing.
- Friday's account is shown once, in the tab that counted Friday. Its bests are saved at the bell.
- An evening leads to whichever day the saved week has come to, even if another tab took it there.
- If the browser has no room, a week goes on in its tab until that's reloaded. A saved week that
  can't be read, or whose books don't balance, is left out, and so is the best week.
- On an upright screen a week keeps room for the tip all day, so its pit may be a little smaller.

## Known limits

- The letter keys need a Latin layout.
- A tap just after a fast flick may be lost, and touch has only been emulated.
- A double tap on "Back to the pit" can reach the trader under it.
- At 320 pixels wide, the sound button can cover the barrow's figures.
- At 568x270, a week's lesson with a tip and a debt cuts off the ticket's verdict.
- If the saved week is erased during a day, the evening still blames another tab.

## The code

It's all in site/src, where a file's styles and tests are beside it.

| Part | Files |
|-|-|
| The rules, with no vars or views | goods, signal, opinion, trader, deal, market, promises, session, reckoning, night, week, diary |
| What happens in a day | day, crowd, newsboy, lesson |
| State and input | game, gesture, keys, memory, screen, sound |
| Screens and their parts | app, front, offer, trading, home, overnight, account, handbook, bar, ticket, handshake, bulletin, tip, guide, stars, words |
| Drawings and their geometry | pit, poster, floor, figure, face, hand, cast, colors, rope, payoff, cottage, pile, stage |

It uses Stet's look, icons, dialog and shortcuts, and extra/data_table for the week's account. Two
parts that might have fitted elsewhere were left out.
The ticket and the day's sums are receipts of a few lines with nothing to sort or filter, so they're
lists and not extra/data_table. What came of a deal is written on the ticket and not in a toast,
which on a phone would cover part of the game.
