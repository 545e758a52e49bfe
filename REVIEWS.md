# Reviews

## 2027-01-07, at 8a8c38f
One bug, in saving. No wrong verdict, order, wiring or lock was found.

### Bug: work is lost with no warning if the file is spoiled after the last change
- **Input.** Open a copy of examples/camp.json. Add Kettle, 900 W, which is saved. From a shell, copy examples/camp.json over that file, as a sync tool or a restored backup would. Wait 4 seconds, press ↑ and ↓, and then press `q` or close the window.
- **Right answer.** The screen says NOT SAVED, and Kettle goes to power-plan-rescue-1.json, at the latest on leaving, when `q` exits with 1. README.md says so for when "a save fails, or something else has changed the file", and NOTES.md agrees. By its rule 7, closing the window loses nothing that I've entered if a rescue file can be written.
- **What it did.** Kettle stays on the screen, with no notice. `q` prints nothing and exits with 0. There's no rescue file, and Kettle is in no file. If the file is cut to 500 bytes or deleted instead, the whole plan is lost in the same way. The work is only rescued, or the deleted file written again, if I happen to make another change first.
- It may be deliberate: the random test in src/windows.tests excuses this case. No page tells the user of it.

### For the owner to decide
1. **An idle window prints an out-of-date checklist.** Open the example, and press `r` and Enter. In a second window, change Fridge to 2,500 W, and quit. The first still says that 3 generators pass, and `w` writes startup steps for all of them, while `--print` says DO NOT START for one. Should a window say that the file has changed?
2. **One small lock stops all advice** (the open question in NOTES.md). Honda (2,000/2,400) feeds a locked Lamp (60), Oven ★ (2,500), and a 600 W cord with Kettle (900). Neither `s` nor `r` proposes anything, not even for Kettle. The sheet blames the lock on Lamp, and only `r` says that Oven is too big. Should it still say what else has to go?
3. **`r` can miss a wiring above 14 unlocked appliances.** In 261 shuffled kitchens that had a wiring for everything, it missed one, with 17 essential appliances. It said that there might still be one, and pointed to `s`, which unplugs essential ones. Is that rare enough?
4. **The selected row can be out of sight.** At 30 by 14, with Coffee urn selected in the example, the findings and the key help leave the outline no rows, and `x` still deletes it. Also, selecting Fan, which has no power, and pressing `2` and `1` moves the selection to Soup warmer. A deletion is named, and `z` undoes it.
5. **Names can mislead.** An optional, unlocked appliance named `Fridge ★ ◆` looks essential and locked. At 80 columns, the startup table shows both `Honda EU2200i number 1` and `Honda EU2200i number 2` as `Honda EU2200i…`.

### What was tried
All of it was in the built program, on a pseudo-terminal.
- `r` and `s` on 1,500 random plans with locks, loose cords and tied turns, against a separate model. For the 1,000 with up to 6 appliances, that tried every wiring and checked the reasons.
- 400 runs of 120 random keys, clicks, pastes and resizes, down to 1 by 1. None panicked.
- Two copies at once, links, a missing folder, a limit on file size, and files that were empty, cut short, replaced, deleted or piped in.
- 28 spellings of a rating, wide, Arabic and accented names, and a chain of 200 cords. With 3,000 appliances on one generator, `r` took 3.2 seconds.

## 2027-01-07, at 8fe8d0b
No new bug was found. The code is the same as in the review above, so its bug and its questions are still open.

### For the owner to decide
1. **A name typed with no form open can lose work for good.** In a new plan, add Honda, Fridge and Urn. Then forget `a`, and type `Pizza oven`. The two `z`s take Urn and Fridge off the screen and out of the file, with no notice, and there's no redo. In the example, typing `Mixer` with Fridge selected deletes it, and the `e` clears the notice at once. Red Honda then passes. `z` brings Fridge back, but only until I quit. Should `z` say what it undid, and should there be a redo?
2. **`s` can unplug far more than it has to.** Both cases follow NOTES.md, and README.md warns of them. Are they still wanted?
   - Honda (2,000/4,000) feeds Hot box ★ (1,900) and three fridges, each ★ (200 + 1,800). The advice is to unplug all three fridges, though unplugging Hot box alone would do.
   - Honda (3,000/3,000) feeds Oven ★ (5,000), Lamp (60) and Urn (1,200). `s` unplugs all three, and leaves Honda idle.
3. **A second `s` on the startup screen can act on another generator.** Honda (2,000/2,000) feeds Oven ★ (1,500) and Hot box ★ (900), and Small (1,000/1,000) feeds Urn (1,500). Press `2`, select Urn, and press `s` twice. The first unplugs Urn, and the selection jumps to Honda. The second unplugs Oven ★. Honda's proposal is only on the screen between the two presses. `z` undoes it.
4. **There's no rescue if the current folder is read-only.** From such a folder, open a plan that's in a writable one. Change it in a second copy, add Kettle in the first, and close that window. Kettle is in no file. The screen did say NOT SAVED, and that there was no rescue copy. Should the rescue then go beside the plan?
5. **The plug dialog leaves things out.**
   - Honda (2,000/2,000) feeds Fridge ★ (200 + 1,200). For Urn (1,500), the preview is "✓ With it there, Honda passes". The caution that a restart reaches 2,900 W only comes after Enter.
   - Even at 120 columns, `Orange 25 m extension cord no. 1` and `no. 2` both show as `Orange 25 m extension co…`.
   - In a window of 14 rows, ten or more outlets to choose from push the preview out of sight.
6. **A comma in a name can mislead.** Honda (2,000/2,000) feeds Fridge ★ (200 + 600), Urn ★ (1,600) and the optional `Fridge, drinks` (300 + 900). The advice is "Unplug Fridge, drinks.", which reads as two appliances, the first of them essential.

### What was tried
All of it was in the built program, on a pseudo-terminal.
- Read-only and unreadable plans, a read-only folder, a hard link, links under the default names, 11 odd file names, a folder renamed while in use, and a rescue file moved over the plan. A save to one hard link leaves the other name with the old plan.
- 16 hand-edited files, with repeated or unknown keys, two plans in one, a byte-order mark, and odd numbers and characters. Each was read or refused.
- 100 kills during a stream of saves. Each left a whole plan, and the next run saved and left no stray file. Also Ctrl-Z, with a change by another copy before resuming.
- 150 runs of 70 random actions, sent all at once and a key at a time. Both ways saved the same plan.
- `r` on 400 random large plans, with 16 to 40 appliances or over 40 lines, against a separate model. All 334 results that passed kept README.md's promises for a large plan, and no single move improved any. The other 66 were left as they were, and I didn't search those for a wiring. In 2 plans, a second `r` gave power to one more optional appliance.
- 24 more spellings and pastes of a rating, names in Persian, Sinhala, Hindi and Thai, and NOT SAVED in windows down to 30 by 14.
