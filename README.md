# Mixing the Till Float

At a Brazilian cash-and-carry, a till stops whenever its operator has to call for change. This page lets you divide the drawer's opening money, the float, among notes and rolls of coins. It then replays a day's customers to show when the change runs out.

It's written in Stet, and runs in the browser with no server. Stet's pages are experimental, and this one has only been tried in Chromium.

    stet run --watch    # serves the page, and needs Node 22.15 or later
    stet test           # runs the tests
    stet prove          # proves the claims
    stet release        # writes the site to site/dist

## Using it

- **Drag a note or a coin** in the drawer. The others move to keep the total, mostly the large notes. Lock a compartment to hold it, or type another float.
- **Read the day.** Each lane is one denomination's level, and each bell is a call for change. Drag across the chart, or press **Play the day**, to see what each customer hands over and gets back.
- **Save a mix** to rank it. The fewest calls in the week wins, and ties go to the fewest fistfuls, which are change in more than ten pieces. Mixes are kept in your browser.
- **Find a better mix** swaps money between compartments until no swap helps. That needn't be the best mix of all, and it's fitted to one week, so try it on another.

## The rules

These are proved, in site/src/rules, for every call that returns.

| Rule | Claimed on |
|-|-|
| The float always totals the set amount, in whole notes and rolls. A stored mix is checked as it's read. | `Mix`, `Mix.cash` |
| A slide or a search keeps the amount, and leaves the other locked compartments alone. | `Mix.slide`, `Tuner.step` |
| Change is exact, and uses only what the drawer holds. No piece appears or vanishes, and nothing comes from the safe without a call. | `Sale` |
| A call is recorded when no combination in the drawer would work, and only then. What the customer has just handed over counts as in the drawer. | `Sale`, `make_change` |
| Each day opens with the mix, every customer is served in turn, and each meets the drawer that the last one left. | `Replay`, `replay_week` |
| The ranking has every saved mix once, scored on the same purchases, with fewer calls first. Counting the calls into a score is only tested. | `rank` |

Everything else is only tested: that the sliders move when they can and where they stop, which combination the operator picks, what the safe sends, the made-up customers, ties and place numbers, that the search finds something better, Undo, storage, and all that the page draws.

## What the brief left open

- The float is whole reais, from R$ 1 to R$ 2.000. A roll has 20 coins. A compartment opens with at most 12 rolls or 60 notes, and R$ 100 and R$ 200 notes only come from customers.
- Prices are in steps of 5 centavos, since the 1-centavo coin is no longer made.
- There are 52 made-up weeks, which never change. The till opens with the same mix each morning. Mixes are ranked over a week, since one day is largely luck, and the table can also be sorted by the day that's shown.
- Of the combinations that work, the operator gives the one with the most of the largest pieces.
- At a call, the safe sends a roll, or five notes, of whatever the sale is short of, and of anything up to R$ 5 that has run out. So a poor float is rescued by its first call, and a larger float can now and then do worse on one day.
- Mixes of different amounts share the ranking, which shows each one's float. Loading a mix or a preset clears the locks.

## The code

site/src/rules has the types and plain functions, site/src/state the vars, and site/src/views the markup and its styles. Making change and rebalancing the float are the same search, in rules/search.stet.

The page uses Stet's look, data table, tabs, toasts, tooltips, icons and undo. It leaves out the dialog, since a deletion can be put back and needs no question, and shortcuts, since the controls already take the keyboard. Stet has no part for charts here, so the chart is SVG.
