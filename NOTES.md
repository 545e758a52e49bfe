# Notes

## Open questions about the spec
None.

## Rules that must always hold
1. Each appliance's load counts against every cord and generator above it, and against nothing else.
2. A startup order passes only if each surge fits on top of everything already running.
3. If some order would work, I'm offered one that does, and an offer never makes things worse on any cord or generator.
4. I'm never told to unplug an essential appliance while optional ones on the overloaded line remain, even locked ones. If I unplug what I'm told to, the rest can be started.
5. A checklist never has me switch things on in an order that fails.
6. Nothing has more plugs in it than it has outlets.
7. What I've entered isn't lost: not by replugging, by a crash, or by a second copy of the program. If the plan's file or a rescue file can be written, closing the window or a crash loses nothing that I've entered. Once I've changed the plan, quitting or closing the window leaves what was on my screen in the plan's file or a rescue file, if either can be written.
8. A rescue never writes to the plan's own file, and never replaces anything that this run didn't write.
9. Every plan that opened before still opens, with the same verdicts.
10. Rewiring never takes power from an essential appliance, and once I take it, every generator passes.
11. Enter makes just the changes that the rewiring listed. No item is lost, and no rating or cord's plug changes.
12. Neither `r` nor `s` changes the plug of a locked appliance, and no advice on a screen or a sheet says to move or unplug it.
13. With nothing locked, every verdict, order and proposed wiring is as it was before there were locks.
14. `w` writes no checklists unless the plan's file holds just what this window last read or saved.
15. Redoing an undo gives back exactly the plan that I had.
16. From 30 by 14 up, with no dialog open, the screen shows the selected row, how many generators fail if any do, and any NOT SAVED with the rescue file's whole name. The findings can still be read in full.

## Other rules
- In a file, names only have to differ by more than case and the spaces at their ends. An item whose name the form would refuse may keep it, but any other name that it's given is checked, even one that only changes the case.
- The invisible characters are Unicode's default ignorable and format characters. A blank Braille cell counts as a space. An accent with no letter isn't a visible name.
- A new item isn't plugged in. What has no power isn't checked, and its appliances are listed on a last sheet after the checklists.
- With `p`, an appliance that's new to a generator starts last. One that moves to another cord of the same generator keeps its turn.
- If a file gives appliances the same turn, they start from the top of the outline down.
- A cord that's moved or unplugged takes along all that's plugged into it. Deleting an item leaves those things in the plan, unplugged.
- A load may equal a rating. No safety margin is taken off.
- A cord has one rating, and surges have to fit in it. Only a generator may have a higher one for starting.
- A plan that a motor's restart would overload passes, with a caution on the screen and the checklist.
- When a cord and its generator are both overloaded, both count. Optional appliances only get the room that's left with every essential one running, even one that has to be unplugged from its own cord.
- With `s`, optional appliances go before an essential one, even one that could never run there. An essential 5,000 W oven on a 3,000 W generator takes every optional appliance off with it.
- Amps times volts is rounded up for an appliance, and down for a cord or a generator.
- A better order is offered whenever it lowers some line's peak, even if the present one passes. The lead's order and wiring only change at a key.
- With `s`, among the optional appliances, and among the essential ones, those with the smallest draw at starting (running plus surge) are kept first, even where that unplugs more appliances.
- The offer of `s` says how many appliances it unplugs, and how many of those are essential. It works whether or not the lead has paged through their names.
- With `s`, locked appliances are kept before any others. If they alone overload a line, or rule 4 stands in the way, `s` does nothing for that whole generator, even on its other cords. A lock never lets an essential appliance go first, even one that's too much for its own cord.
- If the locked appliances alone overload a line, `r` proposes nothing for any generator, and names those lines. When `r` finds no wiring, it only points to `s` if that works on some generator.
- A lock holds an appliance's own plug. One that's locked into a loose cord stays in it, and goes along when that cord is moved.
- Locking changes no order, and no checklist that passes. The key help only names `l` while an appliance is selected.
- If thin cords fill a generator's outlets, an appliance that only the generator could carry has "no free outlet".
- For `r`, an appliance has power if a generator reaches it, even an overloaded one. Moving an essential appliance to another outlet isn't unplugging it, so rule 4 allows that.
- An outlet would carry an appliance if every line above it passes with the largest surges first, whatever the order is now.
- An appliance that `r` moves goes last in its new branch of the outline, and one that it unplugs goes to the end. The selection stays with its item.
- An appliance that `r` moves to another cord of the same generator counts as a changed plug, and as that generator's own among equal surges.
- Enter takes a rewiring whether or not the lead has scrolled through it. Its first lines say how many plugs change, and how many of those are unplugged.
- The startup screen marks the first step of a selected generator or cord, and the very first step if what's selected has no power. Its keys and findings are for that mark. The outline's selection follows when I move the mark, or when `-` or `+` moves that step. `o` and `s` only move it if it had no power, or loses it.
- On the startup screen, a generator with nothing to start has a row just while it or one of its cords is selected, and some other generator has steps.
- Below 72 columns, the outline leaves out the outlets and the peaks, and the startup screen each appliance's watts. Below 44, they also leave out the running watts and the generator. A name that's cut short keeps its ★ and its ◆, and the lines of a deep branch give way to it.
- If the count of failing generators doesn't fit beside the tabs, it goes under them. In a short window, the key help loses its last rows first, a notice or the reason for NOT SAVED may be cut to fit, and the findings leave the table half of the room.
- Undo goes back as far as the start of this run. `y` selects what was selected at the `z` that it reverses. A key or a form that leaves the plan as it was isn't a change, so it keeps the notice and what there is to redo.
- An arrow key in a form or another dialog leaves the notice from `x`, `z` or `y`. So do Home, End, the page keys and the mouse. Any other notice goes at the next key.
- A change that I've undone still counts as a change in this run. From then on, a plan's file that can't be read is treated as a failed save.
- For `w`, and in a window where I've changed nothing, a plan's file that's been deleted or can't be read counts as changed. If I have made a change, that `w` writes a deleted file again, so the next one works. A plan that was piped in never counts as changed.
- If a save fails, or something else has changed the file, the screen says NOT SAVED and the save is tried again every 3 seconds. If it still fails on leaving, the plan's JSON is printed and the exit code is 1, or the signal's if a signal stopped it, whether or not it was rescued.
- A run takes the lowest free number again if its rescue file has been changed, removed, locked or made read-only. That's checked at each change, at each retry and on leaving. A full or failing disk doesn't move it on.
- A rescue passes over the plan's own name, even if that file doesn't exist yet. If the plan is a link to nothing, that's the name in the link, and no further link is followed.
- A rescue file is only named while it has the latest change. While there's no rescue copy, each change also tries the save, without waiting for the 3 seconds.
- A file that isn't a valid plan is reported and left alone.
