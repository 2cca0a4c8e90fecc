# Mixing the Till Float

At a Brazilian cash-and-carry, a till stops whenever its operator has to call for change. This page lets you divide the drawer's opening money, the float, among notes and rolls of coins. It then replays a day's customers to show when the change runs out, and adds up a whole year of such days.

It's written in Stet, and runs in the browser with no server. Stet's pages are experimental, and this one has only been tried in Chromium.

    stet run --watch    # serves the page, and needs Node 22.15 or later
    stet test           # runs the tests
    stet prove          # proves the claims
    stet release        # writes the site to site/dist

## Using it

- **Drag a note or a coin** in the drawer. The others move to keep the total, mostly the large notes. Lock a compartment to hold it.
- **A finger** moves a slider only by starting on its note or coin and dragging along the slider, and the note then goes as far as the finger does. A swipe from anywhere else scrolls the page. On a phone, held either way, the sliders lie flat, so a swipe up or down scrolls even from the note. Neither a touch nor a scroll stops a search, ends a row of floats or is a step for Undo.
- **Type the float** as whole reais from 1 to 2000, such as "1500", "1.500" or "R$ 1.500,00". From a thousand up, a dot may come before the last three digits. "R$" may come first, with or without a space, and ",00" may come last. Spaces at either end don't count. Anything else leaves the drawer as it was, and is told "Enter whole reais, from 1 to 2000." What you type is never rounded.
- **A new float scales the mix.** Each unlocked compartment's count is multiplied by the new float and divided by the old one, once the locked money is taken off both. It's rounded to the nearest whole note or roll, with a half going up, and goes no higher than the compartment has room for. If those counts don't total the float, it's mostly the notes that take up the difference, as for a slider. If the unlocked compartments held nothing, the extra goes mostly into large notes.
- **Try several floats in a row,** and each is worked out from the mix and the float that you had before the first. That lasts until something else changes the drawer or a lock, as Undo does, or the page is reloaded. An entry that's refused doesn't end it. Each entry that changes the drawer is one step for Undo.
- **If a float or a slide is refused,** the reason floats beside the box or the slider. If that has been scrolled off the screen, the reason also comes as a message for a few seconds. It stays until the drawer or a lock is next set, except that a search that was already running leaves it there. A search that's started afterward clears it with its first move.
- **Undo** takes back one step at a time. Each drag, from press to release, is a step. Key presses on one slider are one step together, until the focus leaves it or a drag begins. A drag or a run of keys that leaves the drawer as it found it is no step.
- **Read the day.** Each lane is one denomination's level, and each bell is a call for change. Drag across the chart, or press **Play the day**, to see what each customer hands over and gets back.
- **Read the year.** The panel below has the drawer's calls in each of the 52 weeks and on each day of the week, its calls and fistfuls in all, and how many of the 364 days have no call. Choose a bar to see that week, on the same day. The worst day is the one with the most calls, and the earliest of those that tie. A year with no calls has none.
- **Save a mix** to rank it. The fewest calls wins, and ties go to the fewest fistfuls, which are change in more than ten pieces. Mixes are kept in your browser.
- **Judge by** Week or Year. The ranking, the sentence beside "Save mix" and the search go by the week that's shown, or by all 52. On Year, each row also says in how many weeks that mix has fewer calls than the drawer's, the same, and more. The switch starts on Week and is remembered. It isn't a step for Undo, and never changes the drawer.
- **Find a better mix** swaps money between compartments until no swap helps. The words beside the button say whether it goes by the week or by the year. A swap moves R$ 100, 50, 40, 20, 10, 5 or 2 from one unlocked compartment to another, in whole notes and rolls. What it finds needn't be the best mix of all, and on Week it's fitted to that one week. A search is one step for Undo. It stops, and keeps the best mix so far, if you press "Stop looking", change the drawer or a lock, or move the switch. On Week it also stops if you show another week. Its closing message comes at the foot of the screen, wherever you've scrolled. Like any message, it rises clear of Undo, the search's button and a refusal's reason.

The year's figures come a moment late. Until they do, the page says that it's working them out, and shows none of an earlier mix's in their place. You can save, load and delete meanwhile.

## The rules

The owner has settled these:

- A call is a top-up from the safe, and nothing goes back.
- Floats of different amounts share one ranking, which shows each one's float.
- Of the combinations that work, the operator gives the one with the most of the largest pieces, even if another has fewer pieces.
- A shelf of saved mixes that has a damaged one is set aside whole, and the page says so.
- There's an Undo, and no Redo.
- Every figure for the year is what you'd get by going through the 52 weeks one by one, with the very mix that it's shown for.
- On Year, no mix ranks below one that it beats over the year, and the search never leaves a mix that's worse over the year.
- Entering a float never changes a locked compartment.
- After several floats in a row, entering the one that you began with gives back the very mix that you began with.
- Scrolling the page, or touching a note or coin without moving it, never changes the drawer.
- Whenever a float or a slide is refused, you can see why.

## What's proved

The rules in this table are proved, in site/src/rules. The owner's rules above are proved only as far as the table says.

| Rule | Claimed on |
|-|-|
| The float always totals the set amount, in whole notes and rolls. | `Mix`, `Mix.cash` |
| A typed float is read as exactly the amount that it spells, in one of the ways under "Using it". Any other text is refused. | `read_amount` |
| A slide or a search keeps the float's total. No search, new float or slide of another compartment changes a locked one. | `Mix.slide`, `Mix.with_amount`, `Tuner.step` |
| A float from 1 to 2000 is refused only when no mix could keep the locks, and so never when nothing is locked. | `Mix.with_amount` |
| A slider ends on the nearest count at which the float can add up, in the direction that it was moved. It's refused only when there's none that way. | `Mix.slide` |
| After a slide, the 5c rolls are as near as they can be to what they were, then the 10c, and so on up. | `Mix.slide` |
| A new float aims for the scaled counts that "Using it" describes. If the unlocked compartments held nothing, it aims for the counts as they were. | `Mix.scaled_to` |
| The drawer gets just those counts if they total the new float, which is rare. Otherwise the 5c rolls are as near to theirs as they can be, then the 10c, and so on up. That can leave the notes far from their proportions. | `Mix.with_amount` |
| Scaling a mix to its own float gives that very mix, whatever is locked. | `Mix.with_amount` |
| Change is exact, and uses only what the drawer holds. No piece appears or vanishes, and nothing comes from the safe without a call. | `Sale` |
| A call is recorded when no combination in the drawer would work, and only then. What the customer has just handed over counts as in the drawer. | `Sale`, `make_change` |
| The operator gives the combination with the most of the largest pieces. At a call, the safe sends just the top-up that's described under "What the brief left open". | `Sale` |
| Each day opens with the mix, every customer is served in turn, and each meets the drawer that the last one left. | `Replay`, `replay_week` |
| A mix's score for a week has the calls in each day's replay, and the week's fistfuls. | `Score.of` |
| A mix's year has the score that it gets in each of the 52 weeks, and never another mix's. | `Year`, `year_of` |
| The year's calls and fistfuls are the sums of those weeks'. The year gives each week and each day the same calls as its own replay does. | `Year.score`, `Year.calls_in`, `Year.calls_on` |
| The worst day has the most calls, and is the earliest of those that tie. There's none just when no day has a call. | `Year.worst_day` |
| Comparing two mixes counts each of the 52 weeks once, as having fewer calls, the same or more. | `Year.lead_over` |
| The week's ranking has every saved mix once, scored on the same purchases. Fewer calls come first, then fewer fistfuls, then the one that was saved first. | `rank` |
| The year's ranking is in the same order. It has each saved mix whose year has been worked out, once, with that year's calls and fistfuls. | `rank_by_year` |
| A mix's place is one more than the number that beat it, so two share a place just when they tie. | `place_of`, `places_are_fair` |
| The search only moves to a mix that's better, over the week or the year that it goes by. Unless it's stopped, it goes on until none of its swaps helps. | `Tuner`, `Tuner.step`, `Tuner.is_done`, `OneWeek`, `WholeYear` |
| The search has a swap of each of the seven sizes, between any two compartments where that's whole notes or rolls. | `swaps` |
| Saving adds a mix unless it's there already, and changes no other. Deleting removes just the one that's named. No two share a name. | `Shelf`, `Shelf.add`, `Shelf.remove` |
| A new mix gets the name that was typed, unless that looks blank or like one that's taken. Its name never looks like another's. | `Shelf.add` |

**Where the proofs stop.** The proofs cover the calculations, and not the page around them, which is in site/src/state and site/src/views. So it's only tested that the page hands them the right text, mix, locks and week, goes by the switch, and shows their answers. A slide, a new float and making change are proved to finish without crashing, given enough stack and memory. The other rules hold whenever their calculation finishes.

**Checked at run time.** What's stored in the browser is checked as it's read, and is set aside if a mix doesn't add up or fit the tray, or if two saved mixes share a name. The page then says so.

**Only tested:**

- The made-up customers. A checksum in rules/customers.tests pins every purchase of the 52 weeks.
- The values of the notes and coins, the sizes of the rolls and compartments, and the presets.
- That each float in a row is worked out from the mix before the first, and what ends a row. Getting that mix back, and keeping its locks through the row, both rest on this.
- That a locked compartment's own slider can't be moved.
- That the search comes to an end, and that it gives way to you.
- The year's calls for each day of the week, and its days with no call. Each is a one-line sum over the proved weeks, which its claim only repeats.
- That the year's figures come at all, and what's shown until they do. How smooth the page stays, and what it says if a worker can't be loaded, were tried by hand.
- Which names look alike (`as_seen`), and the name that a mix gets in place of one that's blank or taken.
- What a finger does, and only in Chromium's touch emulation, not on a real phone or tablet. A pen, two fingers on one slider and a touch on a gliding page were tried there by hand.
- Where a refusal's reason is shown and for how long, and what a message keeps clear of.
- "Put it back", dragging, the keys, Undo and storage. That saved mixes outlast a killed browser was tried by hand, and the tests only check where they're kept.
- That the drawer's words fit, at fourteen widths from 320 px up.
- The chart's levels, the times of its bells, playback, and all else that the page draws.

rules/plain_till.tests is a slow, plain till that shares no code with the real one. The tests compare it with the replay sale by sale, with the weeks' scores that the page tests expect, with every day of one mix's year, and with the drawer that the page shows after each customer of four days. If you change a rule of the till, change it there too, and take the page tests' new figures from it. Their figures for the year came from the owner. rules/plain_amount.tests does the same job for the float's box.

## What the brief left open

- The float is whole reais, from R$ 1 to R$ 2.000. A roll has 20 coins. A compartment opens with at most 12 rolls or 60 notes, and no float has R$ 100 or R$ 200 notes. Those come from customers, and now and then the safe sends hundreds.
- A typed float may begin with zeros, and the space after "R$" may be a no-break one, as in text that's copied from another page.
- Scaled and rounded counts often don't total the new float: the bank's mix at R$ 300 comes to R$ 346. The total comes first, so the drawer gets the mix whose 5c rolls are nearest to their scaled count, then the 10c, and so on up. That's 3, 2, 2, 2, 2 rolls and 14, 5, 6, 3, 1 notes, where the scaled notes were 12, 5, 6, 3, 2. Money that a full compartment has no room for is placed in the same way.
- A row of floats goes on through whatever leaves the drawer and the locks as they are, such as saving the mix, a slide that's refused or a search that finds nothing. It ends with a change in another tab, and with a slider that's moved, even if it's then brought back.
- A slider's moves are worked out from the mix that it started with, until something else changes the drawer, as Undo does. So a later drag back to its first stop puts everything back.
- A key that's pressed during a drag is part of that drag's step, but after one that moves the slider, the step also ends if the focus leaves. If something else changes the drawer during a drag, such as another tab, the rest of the drag is a new step.
- A finger on a note is only a touch until it has gone over 6 px along an upright slider, or 12 px along a flat one, and further along than across. The note then catches up with it, so for a smaller move, go further and come back. A finger that lands while the page is still gliding moves no slider. A pen counts as a finger.
- The search waits while a slider is held, and stops if the slider is moved.
- On Year, no rank is shown or promised until every saved mix's year is ready. A mix that's waiting is listed last. If the drawer's mix is already saved, the sentence beside "Save mix" gives its name, as on Week.
- The bars are scaled to the mix's tallest week. On a narrow screen they're in two or four rows. "Show that day" also scrolls to the day's chart.
- Tabs share the switch, as they do the drawer, so moving it in one stops a search in another.
- Of two stops that are as near, a slider takes the lower. A drag that's refused goes back to where it began.
- Prices are in steps of 5 centavos, since the 1-centavo coin is no longer made.
- There are 52 made-up weeks, which never change. The till opens with the same mix each morning. Mixes are ranked over a week or the year, since one day is largely luck, and the table can also be sorted by the day that's shown.
- At a call, the customer gets the usual change, largest pieces first, as if nothing were short. The safe sends a roll, or five notes, of whichever of those pieces the drawer is short of, or just enough if that's too few, and of anything up to R$ 5 that has run out. So a poor float is rescued by its first call, and a larger float can now and then do worse, even over the year. The bank's mix has 818 calls, and 827 with one more R$ 10 note.
- Loading a mix or a preset clears the locks.
- A name that's taken gets a number. Extra spaces, invisible characters and how an accent was typed don't make a name different, but capitals do.
- A browser that's killed keeps the saved mixes, but may lose the last minute's changes to the drawer.
- The same mix isn't saved twice. "Put it back" saves a deleted mix anew, or says what it's called if it has been saved again meanwhile. Twins that an earlier version saved stay until you delete one.

## Known limits

- The bells of calls that are close together overlap, so one can hide another. The count above the chart has them all.
- High contrast hides the sliders' wells and the year's bars. Their figures still show.
- A browser with no WebAssembly can't work out the year, and the page keeps saying that it's trying again. All that goes by the week still works.

## The code

site/src/rules has the types and plain functions, site/src/state the vars, and site/src/views the markup and its styles. Making change and rebalancing the float are the same search, in rules/search.stet, and rules/proofs has the lemmas that tie it to a mix. The mouse and the keys work the browser's own sliders, and a finger is followed by rules/grip.stet.

The year is worked out in workers, by rules/heavy.stet, which is built as Wasm from the same code that replays a day. In Chromium on a four-core machine, a mix's year takes about 50 ms, 30 saved mixes take a second and a half, and the year's search from the bank's mix takes about 15 seconds. If a worker can't be loaded, the page says so. It keeps trying for the figures, the year's search stops, and all that goes by the week still works.

The page uses Stet's look, data table, tabs, toasts, tooltips, floating panel, icons and undo. It leaves out the dialog, since a deletion can be put back and needs no question, and shortcuts and list_keys, since the controls already take the keyboard. It leaves out gestures too, which takes a move in any direction for a drag, where a slider has to leave some to the page. Stet has no part for charts here, so the day's chart is SVG, and the year's bars are radio buttons.
