# Mixing the Till Float

At a Brazilian cash-and-carry, a till stops whenever its operator has to call for change. This page helps a supervisor to open the till with the notes and coins that keep those calls few.

The **float** is the amount that the drawer opens with, and a **mix** is one way to divide it among notes and rolls of coins. The page replays the same made-up customers against each mix, shows when the change runs out, and ranks the mixes that you save. It also counts **fistfuls**, which are change in more than ten pieces.

## Start it and try a mix

The page runs in the browser, with no server behind it. It's written in Stet, whose pages are experimental, and it has only been tried in Chromium. With Stet and Node 22.15 or later installed, run this in the project's folder, and open the address that it prints.

    stet run --watch

A mix is written here as its rolls of 5c, 10c, 25c, 50c and R$ 1, and then its notes of R$ 2, 5, 10, 20 and 50. On a first visit, the drawer has R$ 200 in the bank's mix, which is 2, 1, 1, 1, 1 and 8, 3, 4, 2, 1.

1. Drag the 50c coin to 6 rolls. The R$ 50 note pays for them, so the drawer has 2, 1, 1, 6, 1 and 8, 3, 4, 2, 0. The week's calls go from 19 to 11.
2. Under "Saved mixes", type "More 50c" and press **Save mix**. It ranks first, ahead of "A bit of everything" with 13 calls and "The bank's bag" with 19.
3. Beside "Judge by", choose **Year**. Your mix is now second, with 470 calls and 1408 fistfuls, between those two, which have 378 and 818 calls.

From there you can type another float, lock a compartment to hold it, or press **Find a better mix** to have the page search for you.

## What's proved, and what's only tested

Stet proves the calculations in site/src/rules for every input. The rules that are named here are given in full further down, and the names in brackets are where their claims are.

- Every mix adds up, and a slide or a search keeps its total (`Mix`, `Mix.cash`, `Mix.slide`, `Tuner.step`).
- No search, new float or slide of another compartment changes a locked one (`Tuner.step`, `Mix.with_amount`, `Mix.slide`).
- A typed float is read as exactly the amount that it spells, and any other text is refused (`read_amount`).
- Where a slider stops, how a new float is scaled, and how the compartments make up the difference all follow their rules. A slide, or a float that's in range, is refused only when no mix would do. Scaling a mix to its own float gives that very mix, whatever is locked (`Mix.slide`, `Mix.scaled_to`, `Mix.with_amount`).
- Each sale follows the rules for change, calls and the safe, and no piece appears or vanishes (`Sale`, `make_change`).
- Each day opens with the mix, and serves every customer in turn from the drawer that the last one left. A week's score has the calls and fistfuls of those days (`Replay`, `replay_week`, `Score.of`).
- A year has its own mix's 52 scores, and its totals, its calls in each week and on each of its 364 days, and its worst day agree with them. Comparing two years counts each week once (`Year` and its methods, `year_of`).
- Both rankings are in the right order, with fair places. They list each saved mix once with its own score, on Year as soon as that has been worked out (`rank`, `rank_by_year`, `place_of`, `places_are_fair`).
- The search has all the swaps that its rule lists, only moves to a better mix, and doesn't end by itself while a swap would help (`swaps`, `Tuner` and its methods, `OneWeek`, `WholeYear`).
- Saving adds a mix unless it's there already, deleting removes the one that's named, and neither touches another. A new name never looks like another, and is the one that was typed unless that looks blank or taken (`Shelf` and its methods).

A slide, a new float and making change are also proved to finish without crashing, given enough stack and memory. The other proofs hold whenever their calculation finishes.

The rest is only tested:

- The page around the calculations is tested to hand them the right text, mix, locks and week, to go by the switch, and to show their answers.
- Tests cover dragging, the keys, a locked slider's staying put, Undo, "Put it back", storage, and where and for how long reasons and messages show. They also cover the chart, playback and all else that's drawn, and that the drawer's words fit at fourteen widths from 320 px up.
- Tests cover which mix a new float is scaled from when you enter several. Getting your first mix back, with its locks kept, rests on them.
- Tests show that the search comes to an end and gives way to you, that the year's figures come at all, and what's shown until they do.
- Tests pin the made-up purchases by a checksum, the values of the notes and coins, the sizes of the rolls and compartments, and the presets. They also cover which names look alike, and what replaces a blank or taken one.
- The year's calls for each day of the week, and its days with no call, are one-line sums that their claims only repeat, so they count as tested.
- Fingers are tested only in Chromium's touch emulation, and not on a real phone or tablet.

Some things were only tried by hand. In that emulation, those are a pen, two fingers on one slider and a touch on a gliding page. The others are how smooth the page stays, what it says if the year's calculation can't be loaded, and that saved mixes outlast a killed browser.

## Rules that must always hold

- The float always totals the set amount, in whole notes and rolls.
- Change is exact, and uses only what the drawer holds, which includes what the customer has just handed over.
- Of the combinations that work, the operator gives the one with the most of the largest pieces, even if another has fewer pieces.
- A call is recorded when no combination in the drawer would work, and only then. It's a top-up from the safe. Nothing comes from the safe without a call, and nothing goes back.
- Entering a float never changes a locked compartment.
- After several floats, with no other change between them, entering the one that you began with gives back the very mix that you began with.
- Scrolling the page, or touching a note or coin without moving it, never changes the drawer.
- Whenever a float or a slide is refused, you can see why.
- There's an Undo, and no Redo.
- Every figure for the year is what you'd get by going through the 52 weeks one by one, with the very mix that it's shown for.
- On Year, no mix ranks below one that it beats over the year, and the search never leaves a mix that's worse over the year.
- Floats of different amounts share one ranking, which shows each one's float.
- If one saved mix is damaged, they're all set aside, and the page says so.

## The other rules

### The drawer

A roll has 20 coins. A compartment opens with at most 12 rolls or 60 notes, and no float has R$ 100 or R$ 200 notes. Those come from customers, and now and then the safe sends hundreds.

A locked compartment holds still through a slide or a search, and its own slider can't be moved. Loading a saved mix or a preset, such as "Even split", clears the locks.

A slider or a new float often asks for counts that don't add up. The page then **fits** a mix to them. It keeps the 5c rolls as near to their count as it can, then the 10c, and so on up, so it's mostly the large notes that take up the difference. A new float, like a slider, takes the lower of two counts that are as near.

### Entering a float

Type whole reais from 1 to 2000, such as "1500", "1.500" or "R$ 1.500,00". The number may begin with zeros, and from a thousand up, a dot may come before its last three digits. "R$" may come first, with a space, a no-break space or neither, and ",00" may come last. Spaces at either end don't count. Anything else leaves the drawer as it was, and is told "Enter whole reais, from 1 to 2000." What you type is never rounded.

A float in that range is refused only when no mix could keep the locks, and so never when nothing is locked.

A new float scales the mix. Each unlocked count is multiplied by the new float and divided by the old one, once the locked money is taken off both. It's rounded to the nearest whole note or roll, with a half going up, and goes no higher than its compartment has room for.

The drawer gets just those counts if they total the float, which is rare. Otherwise a mix is fitted to them, which can leave the notes far from their proportions. At R$ 300, the bank's mix scales to 3, 2, 2, 2, 2 and 12, 5, 6, 3, 2, which is R$ 346, so the notes become 14, 5, 6, 3, 1. If the unlocked compartments held nothing, or one has no more room, the extra goes mostly into large notes in the same way.

Floats that you enter one after another are a **row of floats**, and each is scaled from the mix and the float that you had before the first. A row ends at a reload, or when anything else changes the drawer or a lock, such as Undo, another tab, or a slider that's moved and brought back. It goes on through everything else, such as a save, a refusal or a search that finds nothing.

### Sliders

A slider ends on the nearest count at which the float can add up, in the direction that it was moved, and the other compartments are fitted to what they held. If there's no such count, the slide is refused, and a drag goes back to where it began.

A slider's moves are worked out from the mix that it started with, until something else sets the drawer, as Undo does. So a later drag back to its first stop puts everything back.

### Fingers

A finger or a pen moves a slider only by starting on its note or coin and dragging along the slider. A swipe from anywhere else scrolls the page. On a phone, held either way, the sliders lie flat, so a swipe up or down scrolls even from the note. A finger that lands while the page is still gliding moves no slider.

A finger is only a touch until it has gone over 6 px along an upright slider, or 12 px along a flat one, and further along than across. The note then catches up, and goes as far as the finger does. For a smaller move, go further and come back. Neither a touch nor a scroll stops a search, ends a row of floats or is a step for Undo.

### Refusals and messages

The reason for a refusal floats beside the float's box or the slider. If that has been scrolled off the screen, the reason also comes as a message for a few seconds. It stays until the drawer or a lock is next set. A search that was already running leaves it there, and one that's started afterward clears it with its first move.

Messages come at the foot of the screen, wherever you've scrolled, and rise clear of Undo, the search's button and a refusal's reason.

### Undo

Undo takes back one step at a time. Each float that changes the drawer is a step, and so is a whole search, and each drag from press to release. Key presses on one slider are one step together, until the focus leaves it or a drag begins. A drag or a run of keys that leaves the drawer as it found it is no step, and nor is a move of the "Judge by" switch.

A key that's pressed during a drag is part of that drag's step, but after one that moves the slider, the step also ends if the focus leaves. If something else changes the drawer during a drag, such as another tab, the rest of the drag is a new step.

### The day

There are 52 made-up weeks, which never change, and the till opens with the same mix each morning. Prices are in steps of 5 centavos, since the 1-centavo coin is no longer made.

In the chart, each lane is one denomination's level, and each bell is a call. Drag across it, or press **Play the day**, to see what each customer hands over and gets back.

At a call, the customer gets the usual change, largest pieces first, as if nothing were short. The safe sends a roll, or five notes, of whichever of those pieces the drawer is short of, or just enough if that's too few, and of anything up to R$ 5 that has run out. So a poor float is rescued by its first call, and a larger float can now and then do worse. The bank's mix has 818 calls in the year, and 827 with one more R$ 10 note.

### The year

The year's panel has the drawer's calls in each week and on each day of the week, its calls and fistfuls in all, and how many of the 364 days have no call. Choose a week's bar to see that week, on the same day. The bars are scaled to the mix's tallest week, and on a narrow screen they're in two or four rows.

The worst day has the most calls, and is the earliest of those that tie. A year with no calls has none. "Show that day" also scrolls to the day's chart.

The year's figures come a moment late, and until then the page says that it's working them out. You can save, load and delete meanwhile. On Year, a mix that's waiting is listed last, and no rank is shown or promised until every saved mix is ready.

### Saving and ranking

The fewest calls wins, and ties go to the fewest fistfuls. Mixes that tie on both share a place, and are listed in the order that they were saved. A mix's place is one more than the number that beat it. One day is largely luck, so it doesn't decide a rank, but the table can be sorted by the day that's shown.

The **Judge by** switch starts on Week, and never changes the drawer. It has the ranking, the sentence beside "Save mix" and the search go by the week that's shown, or by all 52. On Year, each row also says in how many weeks that mix has fewer calls than the drawer's, the same, and more.

The same mix isn't saved twice, and the sentence beside "Save mix" gives the name that it already has. Twins that an earlier version saved stay until you delete one. "Put it back" saves a deleted mix anew, or says what it's called if it has been saved again meanwhile.

No two mixes share a name, so a name that's taken gets a number. Extra spaces, invisible characters and how an accent was typed don't make a name different, but capitals do.

### The search

**Find a better mix** swaps money between compartments, and keeps each swap that helps, until none does. A swap moves R$ 100, 50, 40, 20, 10, 5 or 2 from one unlocked compartment to another, in whole notes and rolls. What it finds needn't be the best mix of all, and on Week it's tuned to that one week. The words beside the button say what it goes by, and a message says how it did.

The search waits while a slider is held. It stops, and keeps the best mix so far, if you press "Stop looking", change the drawer or a lock, or move the switch in any tab. On Week it also stops if you show another week.

### What the browser keeps

The browser keeps the drawer, the switch and the saved mixes, and its tabs share them. If it's killed, it keeps the saved mixes, but may lose the last minute's changes to the drawer.

What's stored is checked each time that it's read. It counts as damaged if a mix doesn't add up or fit the tray, or if two saved mixes share a name. A damaged drawer is set aside too, and the page says so.

## Known limits

- If you leave a bad float without Enter, by pressing a preset or the search's button, its reason can go before it's read.
- A swipe from the chart's time slider can move the playhead.
- On Year, if you press a key on a slider that you're holding, a waiting search can make one more move before the key stops it.
- The bells of calls that are close together overlap, so one can hide another. The count above the chart has them all.
- High contrast hides the sliders' wells and the year's bars. Their figures still show.
- The year is worked out in workers, which need WebAssembly. If the browser has none, or a worker can't be loaded, the year's search stops, and the page keeps saying that it's trying again for the figures. All that goes by the week still works.

## For its programmer

    stet test           # runs the tests
    stet prove          # proves the claims
    stet release        # writes the site to site/dist

In site/src, rules has the types and plain functions, state has the vars, and views has the markup and its styles. rules/mix.stet has the mix itself, and its parts in rules/mix have the ways to make and change one. Making change and fitting a mix are the same search, in rules/search.stet, and rules/proofs has the lemmas that tie it to a mix. Every change to the drawer goes through `change_to` in state/till.stet, which says what that change ends. The mouse and the keys work the browser's own sliders, in views/slider.stet, and views/fingers.stet follows a finger.

The workers run rules/heavy.stet, which is built as Wasm from the same code that replays a day. In Chromium on a four-core machine, a mix's year takes about 50 ms, 30 saved mixes take a second and a half, and the year's search from the bank's mix takes about 15 seconds.

rules/plain_till.tests is a slow, plain till that shares no code with the real one. The tests compare it with the replay sale by sale, with the weeks' scores that the page tests expect, with every day of one mix's year, and with the drawer that the page shows after each customer of four days. If you change a rule of the till, change it there too, and take the page tests' new figures from it. rules/plain_amount.tests does the same job for the float's box.

The page uses Stet's look, data table, tabs, toasts, tooltips, floating panel, icons and undo. It leaves out the dialog, since a deletion can be put back and needs no question, and shortcuts and list_keys, since the controls already take the keyboard. It leaves out gestures too, which takes a move in any direction for a drag, where a slider has to leave some to the page. Stet has no part for charts here, so the day's chart is SVG, and the year's bars are radio buttons.
