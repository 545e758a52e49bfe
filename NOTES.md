# Notes

## Open questions about the spec
None.

## Rules that must always hold
"I" am the kitchen's lead, who uses the program.

### Loads and startup orders
1. Each appliance's load counts against every cord and generator above it, and against nothing else.
2. Nothing has more plugs in it than it has outlets.
3. A startup order passes only if each surge fits on top of everything already running, and a checklist never has me switch things on in an order that fails.
4. If some order would work, I'm offered one that does, and an offer never makes things worse on any cord or generator.

### Shedding, rewiring and locks
5. I'm never told to unplug an essential appliance while optional ones on the overloaded line remain, even locked ones. If I unplug what I'm told to, the rest can be started.
6. Taking a rewiring makes just the changes that it listed, and then every generator passes. No essential appliance loses power, no item is lost, and no rating or cord's plug changes.
7. Neither `r` nor `s` changes the plug of a locked appliance, and no advice on a screen or a sheet says to move or unplug it.

### My work and its files
8. What I've entered isn't lost by replugging, a second copy of the program, a crash, quitting or closing the window: once I've changed the plan, what's on my screen is left in the plan's file or a rescue file, if either can be written.
9. A rescue never writes to the plan's own file, and never replaces anything that this run didn't write.
10. Files from earlier versions open.
11. `w` writes no checklists unless the plan's file holds just what this window last read or saved.
12. Redoing an undo gives back exactly the plan that I had.

### The screen
13. From 30 by 14 up, with no dialog open, the screen shows the selected row, how many generators fail if any do, and any NOT SAVED with the rescue file's whole name. The findings can still be read in full.

## Other rules
These are the ones that neither SPEC.md nor README.md gives.

### Names
- In a file, names only have to differ by more than case and the spaces at their ends. If the form would refuse an item's name, any other name that it's given is checked, even one that only changes the case.
- The invisible characters are Unicode's default ignorable and format characters. A blank Braille cell counts as a space. An accent with no letter isn't a visible name.

### Plugs, ratings and orders
- What has no power isn't checked, and its appliances are listed on a last sheet after the checklists.
- A cord that's moved or unplugged takes along all that's plugged into it, even a locked appliance, since a lock only holds the appliance's own plug. Deleting an item leaves those things in the plan, unplugged.
- With `p`, an appliance that's new to a generator starts last. One that moves to another cord of the same generator keeps its turn.
- A cord has one rating, and surges have to fit in it. Only a generator may have a higher one for starting. No safety margin is taken off any rating.
- `o` only offers an order that passes. If none does, it offers nothing, even where another order would lower a peak.
- My order and my wiring only change at a key.

### Shedding with `s`
- When a cord and its generator are both overloaded, both count. Optional appliances go before an essential one, even one that could never run there: an essential 5,000 W oven on a 3,000 W generator takes every optional appliance off with it.
- Locked appliances are kept before any others. Then, among the optional ones and among the essential ones, those with the smallest draw at starting (running plus surge) are kept first.
- Locks that leave no way to shed load on one cord stop `s` on the generator's other cords too. That holds even if the essential appliance that would have to go is too much for its own cord.
- The offer says how many appliances it unplugs, and how many of those are essential. `s` works whether or not I've paged through their names.

### Rewiring with `r`
- An appliance has power if a generator reaches it, even an overloaded one. Moving an essential appliance to another outlet isn't unplugging it, so rule 5 allows that.
- An outlet would carry an appliance if every line above it passes with the largest surges first, whatever the order is now. If thin cords fill a generator's outlets, an appliance that only the generator could carry has "no free outlet".
- An appliance that's moved goes last in its new branch of the outline, and one that's unplugged goes to the end. The selection stays with its item.
- A move to another cord of the same generator counts as a changed plug, and the appliance counts as that generator's own among equal surges.
- An appliance that's locked into a loose cord stays in it.
- If the locked appliances alone overload a line, `r` proposes nothing for any generator, and names those lines. When it finds no wiring, it only points to `s` if that works on some generator.
- A proposal's first lines say how many plugs change, and how many of those are unplugged. Enter takes it whether or not I've scrolled through it.

### The startup screen
- It marks the first step of a selected generator or cord, and the very first step if what's selected has no power. Its keys and findings are for that mark.
- The outline's selection follows when I move the mark, or when `-` or `+` moves that step. `o` and `s` only move it if it had no power, or loses it.
- A generator with nothing to start has a row just while it or one of its cords is selected, and some other generator has steps.

### Small windows and the key help
- Below 72 columns, the outline leaves out the outlets and the peaks, and the startup screen each appliance's watts. Below 44, they also leave out the running watts and the generator.
- A name that's cut short keeps its ★ and its ◆, and the lines of a deep branch give way to it.
- If the count of failing generators doesn't fit beside the tabs, it goes under them.
- In a short window, the key help loses its last rows first, a notice or the reason for NOT SAVED may be cut to fit, and the findings leave the table half of the room.
- The key help only names `l` while an appliance is selected.

### Undo and notices
- `y` selects what was selected at the `z` that it reverses.
- A key or a form that leaves the plan as it was isn't a change, so it keeps what there is to redo. A change that I've undone still counts as a change in this run.
- The notice from `x`, `z` or `y` outlasts such a key or form, an arrow key in a dialog, Home, End, the page keys and the mouse. Any other notice goes at the next key.

### The plan's file
- A file that isn't a valid plan is reported and left alone.
- For `w`, and in a window where I've changed nothing, a file that's been deleted or can't be read counts as changed. A plan that was piped in never does.
- Once I've made a change, a file that can't be read is treated as a failed save. A `w` that finds the file deleted writes it again, so the next one works.
- While the screen says NOT SAVED, the save is tried again every 3 seconds, and also at each change if there's no rescue copy. If it still fails on leaving, the plan's JSON is printed and the exit code is 1, or the signal's if a signal stopped it, whether or not it was rescued.

### Rescue files
- A rescue file is only named while it has the latest change.
- A run takes the lowest free number again if its rescue file has been changed, removed, locked or made read-only. That's checked at each change, at each retry and on leaving. A full or failing disk doesn't move it on.
- A rescue passes over the plan's own name, even if that file doesn't exist yet. If the plan is a link to nothing, that's the name in the link, and no further link is followed.
