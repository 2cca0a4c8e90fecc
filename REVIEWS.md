# Reviews

## 2027-01-08, of 5849498

A mix is written as its rolls of 5c, 10c, 25c, 50c and R$ 1, and then its notes of R$ 2, 5, 10, 20 and 50. The bank's is 2, 1, 1, 1, 1 and 8, 3, 4, 2, 1, and has 818 calls in the year.

### What was tried

All of it was on the served page, in Chromium. Phones were Chromium's touch emulation, and not real ones.

- Every float from 1 to 2000 on the bank's mix, and some 1,400 random floats, locks, arrow keys, presets, Undos and reloads. All matched a separate model of README.md's rules.
- 1,635 sales, at R$ 1, 201 and 2000. The change was exact, the drawer added up, and a call came just when no combination worked. One mix's 52 bars matched its weeks.
- A float that's typed during a search or playback, or left without Enter for a slider or a button.
- Odd and repeated names, 61 saved mixes, emptying the ranking's last page, two tabs saving at once, damaged storage, a killed browser, and a worker that won't load.
- Screens from 320 to 1366 px wide.

No figure was wrong, and no proved rule failed. Both bugs are on phones.

### Bugs

**1. Scrolling the page with a finger changes the mix.**

- Input: open a fresh page on a 390 × 664 touch screen. Put a finger down in the middle of the screen's width, on the "R$ 20" row and away from its note, and swipe straight up to scroll.
- Right answer: the page scrolls, and the drawer keeps the bank's mix. Nothing was dragged along a slider, and compartment.css says that they lie flat on a phone "so that a thumb can scroll the page without moving them". The sliders take up over half of the screen's width, and you have to scroll past them to reach Undo, the search and the chart.
- What it did: the page scrolled, and the drawer became 2, 1, 1, 1, 0 and 8, 1, 0, 8, 0. The year's calls went from 818 to 1125. Nothing says so, and the new mix is still there after a reload. The "R$ 50" and "25c" rows did likewise, and a swipe that starts beside the sliders is harmless.
- Undo takes it back, if you notice. But the swipe also stops a search, and ends a row of floats for good: enter 40, swipe on "25c", press Undo and enter 200, and the drawer has ten R$ 20 notes and nothing else, in place of the bank's mix.

This shows the same change:

    stet eval site/src/app.stet <<'END'
    tab = open_blank_tab(); tab.add_touch_screen(); tab.resize(390, 664); tab.visit("/"); tab.finger_down("R$ 20 notes", 169.0, 18.0); tab.finger_move("R$ 20 notes", 169.0, -40.0); tab.finger_move("R$ 20 notes", 169.0, -150.0); tab.finger_up(); tab.texts(css(".packs"))
    END

**2. On the narrowest phones, "Goes by the week" runs off the drawer.** This one is small.

- Input: open the page on a 320 × 568 touch screen, and scroll to "Find a better mix".
- Right answer: the words can be read whenever the button is in view, as case 8 of the ticket "Keep my proportions when I enter a new float" asks.
- What it did: the words end 9 px past the dark drawer's edge, so the last letter of each line is pale on the cream page and can hardly be seen. They fit at 360 px.

### For the owner to decide

1. **What should happen when the scaled counts don't total the new float?** The ticket doesn't say, and it's nearly always so: from the bank's mix, they add up for 11 of the 2000 floats. The page does what README.md describes, but that can lose the proportions, and make more money look useless or worse.

   | From | Enter | Scaled counts | The drawer gets | Year's calls |
   |-|-|-|-|-|
   | the bank's | 201 | the bank's | 2, 1, 1, 1, 1 and 6, 2, 4, 0, 2 | 911 |
   | the bank's | 210 | the bank's | 2, 1, 1, 1, 1 and 8, 3, 4, 0, 2 | 862, where one more R$ 10 note would give 827 |
   | the bank's | 40 | two R$ 2, a R$ 5 and a R$ 10 | two R$ 20 notes, and nothing else | |
   | the year's search's, 5, 5, 6, 3, 1 and 45, 3, 0, 0, 0 | 600 | 12, 12, 12, 9, 3 and 60, 9, 0, 0, 0 | 12, 12, 12, 9, 3 and 57, 8, 0, 0, 4 | 17, where R$ 500 has 9 |

2. **Should a refused float be explained by its box?** On a 390 × 664 phone, enter 3000. The box goes back to 200, and "Enter whole reais, from 1 to 2000." is below all ten sliders, off the screen.
3. **Should the drawer outlast a killed browser, as the saved mixes do?** README.md names this gap. After a kill, the saved mixes were there, but the drawer was an earlier one, and the switch was back on Week. The page didn't say so.

## 2027-01-08, of 37ad187

This is a second look at the same code, where the review above didn't go. Its two bugs are still open. Mixes are written as they are there.

### What was tried

All of it was on the release build, in Chromium. Phones and tablets were Chromium's touch emulation, and not real ones.

- The year's panel for 60 random mixes, and a ranking of 23, sorted both ways by each column that sorts, on Week and on Year. Every figure and rank matched a separate model that was given the same customers.
- Twelve searches from random mixes and locks. Each kept its total and its locks, ended where the model finds no swap that helps, and was one step for Undo. Fourteen more, from presets of R$ 1 to R$ 2000, took 10 seconds at most.
- 400 random mouse drags, locks and Undos, a slider that's let go outside the window during a search, and drags at R$ 2000 past dozens of stops that don't work.
- Taps, drags and two fingers at once, on a phone held both ways and on a tablet.
- A double click on Delete, putting several mixes back, Back after another tab's changes, a restarted browser, and blocked storage.
- The year's Wasm file missing, cut short, slow or served as the wrong type. The page recovered each time.
- Dark mode, high contrast, and a browser with no Wasm.

No figure was wrong, no saved mix was lost, and no proved rule failed. There's one new bug, which is small.

### Bug

**On a touch screen, just touching a note changes the mix.** It's akin to bug 1 above, but here the finger is on the note, where the page says to put it, and doesn't move or scroll.

- Input: open a fresh page on a 390 × 664 touch screen. Put a finger on the very middle of the drawer's R$ 2 note, and lift it.
- Right answer: the drawer keeps the bank's mix, since the note was picked up and put down in the same place. That's what a mouse does at the same spot, and README.md says of a search that it "waits while a slider is held, and stops if the slider is moved".
- What it did: as soon as the finger was down, the drawer became 2, 0, 1, 1, 1 and 9, 3, 4, 2, 1, with no 10c coins. The year's calls went from 818 to 1019. Undo takes it back, but the new mix is still there after a reload. A tap on the R$ 5 note likewise changed the mix, and during the year's search it stopped the search.
- It's worse on an 820 × 1180 tablet. The middle of the R$ 2 note gave 2, 4, 1, 1, 1 and 10, 3, 4, 4, 0. A finger 10 px higher, and still on the note, made it 16 notes, and 10 px lower made it 3.

This shows the same change:

    stet eval site/src/app.stet <<'END'
    tab = open_blank_tab(); tab.add_touch_screen(); tab.resize(390, 664); tab.visit("/"); tab.finger_down("R$ 2 notes", 52.4, 18.0); tab.finger_up(); tab.texts(css(".packs"))
    END

### For the owner to decide

1. **Should one more R$ 2 note cost the only roll of 10c?** That's the change in the bug above, and it follows README.md's rule for any slide, which keeps the 5c rolls first. But "mostly the large notes" doesn't lead you to expect it, and it adds 201 calls to the year.
2. **Should calls that are close together each have a bell that can be seen?** On the bank's mix, Saturday of week 23 has calls at 10:51 and 10:52, and their bells are under a pixel apart on a desktop. On a phone it happens on the day that the page opens with, where a tap on the middle of the 16:49 bell shows the call at 17:17. The headline's count is right.
3. **Should the search's message keep clear of Undo?** With "Find a better mix" at the foot of a 1366 × 768 or 390 × 664 screen, the message that ends a search covers Undo until it goes or is dismissed.
4. **Do high contrast and browsers with no Wasm matter?** In high contrast, the sliders' wells and piles, the year's bars and the "None left" hatching aren't drawn, though the figures are. With no Wasm, the year never comes, and the page keeps saying that a file didn't load and that it's trying again.
