# Reviews

## 2027-01-07, at 8a8c38f
One bug, in saving. No wrong verdict, order, wiring or lock was found.

### Bug: work is lost with no warning if the file is spoiled after the last change
- **Input.** Open a copy of examples/camp.json. Add Kettle, 900 W, which is saved. From a shell, copy examples/camp.json over that file, as a sync tool or a restored backup would. Wait 4 seconds, press ↑ and ↓, and then press `q` or close the window.
- **Right answer.** The screen says NOT SAVED, and Kettle goes to power-plan-rescue-1.json, at the latest on leaving, when `q` exits with 1. README.md says so for when "a save fails, or something else has changed the file", and NOTES.md agrees. By its rule 7, closing the window loses nothing that I've entered if a rescue file can be written.
- **What it did.** Kettle stays on the screen, with no notice. `q` prints nothing and exits with 0. There's no rescue file, and Kettle is in no file. If the file is cut to 500 bytes or deleted instead, the whole plan is lost in the same way. The work is only rescued, or the deleted file written again, if I happen to make another change first.
- It may be deliberate: the random test in src/windows.tests excuses this case. No page tells the user of it.

### For the owner to decide
1. **An idle window prints an out-of-date checklist.** Open the example, and press `r` and Enter. In a second window, change Fridge to 2,500 W, and quit. The first still says that 3 generators pass, and `w` writes startup steps for all of them, while `--print` says DO NOT START for one. Should a window say that the file has changed?
2. **One small lock stops all advice** (the open question in NOTES.md). Honda (2,000/2,400) feeds a locked Lamp (60), Oven ★ (2,500), and a 600 W cord with Kettle (900). Neither `s` nor `r` proposes anything, not even for Kettle. The sheet blames the lock on Lamp, and only `r` says that Oven is too big. Should it still say what else has to go?
3. **`r` can miss a wiring above 14 unlocked appliances.** In 261 shuffled kitchens that had a wiring for everything, it missed one, with 17 essential appliances. It said that there might still be one, and pointed to `s`, which unplugs essential ones. Is that rare enough?
4. **The selected row can be out of sight.** At 30 by 14, with Coffee urn selected in the example, the findings and the key help leave the outline no rows, and `x` still deletes it. Also, selecting Fan, which has no power, and pressing `2` and `1` moves the selection to Soup warmer. A deletion is named, and `z` undoes it.
5. **Names can mislead.** An optional, unlocked appliance named `Fridge ★ ◆` looks essential and locked. At 80 columns, the startup table shows both `Honda EU2200i number 1` and `Honda EU2200i number 2` as `Honda EU2200i…`.

### What was tried
All of it was in the built program, on a pseudo-terminal.
- `r` and `s` on 1,500 random plans with locks, loose cords and tied turns, against a separate model. For the 1,000 with up to 6 appliances, that tried every wiring and checked the reasons.
- 400 runs of 120 random keys, clicks, pastes and resizes, down to 1 by 1. None panicked.
- Two copies at once, links, a missing folder, a limit on file size, and files that were empty, cut short, replaced, deleted or piped in.
- 28 spellings of a rating, wide, Arabic and accented names, and a chain of 200 cords. With 3,000 appliances on one generator, `r` took 3.2 seconds.
