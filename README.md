# Field Kitchen Power Plan

`powerplan` is a full-screen terminal program for planning a relief kitchen's power. You enter each generator, cord and appliance from its label, and plug them together in an outline. The program shows the load on every cord, and prints a checklist for each generator that tells the crew what to plug in and what order to switch it on in.

The order matters because a motor, such as a fridge's, draws a brief *surge* of extra power as it starts. An order *passes* if each surge fits on top of everything that's already running, on every *line*, which means a cord or a generator. If yours doesn't pass, the program offers a better order, says what to unplug, or finds other outlets.

## From the labels to a printed checklist
Build the program, and start a new plan:

    stet build
    tmp/main tmp/kitchen.json

**1. Enter the items, and plug them in.** `g` adds a generator, `c` a cord and `a` an appliance. Type each field and press Enter, which saves the item at the last field. A new item isn't plugged in, so then press `p` and choose an outlet.

| Press | Fill in the form | Then plug it in |
|-|-|-|
| `g` | `Honda` Enter, `3000` Enter, `3500` Enter, `2` Enter | |
| `c` | `Orange cord` Enter, `15A 120V` Enter, `3` Enter | `p` Enter |
| `a` | `Soup warmer` Enter, `800` Enter, Enter, Enter | `p` ↓ Enter |
| `a` | `Fridge` Enter, `200` Enter, `1200` Enter, Space, Enter | `p` ↓ Enter |

The Space marks the fridge as essential, so it gets a ★. The outline now shows that the cord is overloaded when the fridge starts on top of the soup warmer:

    Item                               Outlets       Running  Startup peak Load
    Honda                                  1/2 1,000/3,000 W 2,200/3,500 W ███▒▒▒··
    └ Orange cord                          2/3 1,000/1,800 W 2,200/1,800 W ✗ OVER
      ├ Soup warmer                                    800 W
      └ Fridge ★                                       200 W      +1,200 W

**2. Follow the advice.** The *findings* under the outline say what's wrong, and what to press. Here, press `o` to take the better order, which starts the fridge first. Honda then passes.

**3. Print the checklists.** Press `3` to read them, `w` to write them to power-checklists.txt, and `q` to quit. The plan is already saved. This command prints the same sheets, so you can pipe them to a printer:

    tmp/main --print tmp/kitchen.json

The Honda's sheet is:

    Checklist for Honda
    ===================

    Before starting
      [ ] Switch every appliance off. If one has no switch, leave it unplugged
          until its turn below.
      [ ] Plug Orange cord into Honda.
      [ ] Plug Soup warmer into Orange cord.
      [ ] Plug Fridge into Orange cord.
      [ ] Start Honda, and let it settle.

    Switch on in this order, and let each one settle before the next
      [ ] 1. Fridge (200 W + 1,200 W surge, essential)
      [ ] 2. Soup warmer (800 W)

    Caution: If Fridge restarts with everything on, Orange cord reaches 2,200 W,
             and is rated for 1,800 W.

    Load on      Running    Rated  Startup peak    Rated
    Honda        1,000 W  3,000 W       1,400 W  3,500 W
    Orange cord  1,000 W  1,800 W       1,400 W  1,800 W

A thermostat may start a motor again later, with everything on. A plan that this would overload still passes, but gets a *caution* like this one, on the screen and on the sheet.

## When no order is enough
The project comes with a larger plan, which has three generators:

    cp examples/camp.json tmp/
    tmp/main tmp/camp.json

Press `o` to put the Honda's order right. Then go down to the Yamaha, whose cord is overloaded in any order, and press `s` to *shed load*, which unplugs the coffee urn. Or, in place of both, press `r` and Enter to *rewire*, which changes three plugs and keeps everything running. If an appliance mustn't be moved, *lock* it with `l` first.

## Keys
| Where | Key | What it does |
|-|-|-|
| Any screen | `1` `2` `3`, or ← → | Shows the outline, the startup orders or the checklists |
| | ↑ ↓ | Selects or scrolls |
| | `z`, `y` | Undoes, and redoes until you make another change. Each says what it did |
| | `q` | Quits |
| Outline | `g` `c` `a` | Adds a generator, a cord or an appliance. ★ marks an essential one |
| | `e` or Enter, `x` | Edits, deletes |
| | `p`, `u` | Plugs in, with a preview of each outlet, and unplugs |
| | `l` | Locks the selected appliance where it is, or unlocks it. ◆ marks a locked one |
| Outline and startup | `o` | Takes the better order for the selected item's generator |
| | `s` | Sheds load: unplugs what's proposed, and takes the best order for the rest |
| | `r` | Rewires: proposes an outlet for every appliance. Enter takes that as one change, and Esc leaves it |
| | `m` | Shows more of the findings, if they don't all fit |
| Startup | `-` `+` | Starts the selected appliance earlier or later |
| Checklists | `w` | Writes them to power-checklists.txt in the current folder, replacing it. It refuses if the plan's file isn't as this window last read or saved it |

## What's proved
These rules hold for every plan. The proofs cover the decisions, and not the words and figures that are drawn or printed, or which item a key acts on. Those are only tested. Nor do the proofs rule out an internal error that stops a key from doing its job. A *rescue* is the copy that's made when a save fails.

- **Loads.** Each appliance's load counts once against every line above it, and against no other. The appliances that are listed as having no power are just those that no generator reaches.
- **Verdicts.** An order passes exactly when, on every line, the running load fits and each surge fits on top of everything already running. An exact fit passes. A startup step is judged bad exactly when it's short of room on some line. Every generator has a verdict, which is always for the plan in this window, even if the file has since changed.
- **Warnings.** There are as many warnings as lines that the present order overloads. When the order passes, there are as many cautions as lines that a motor's restart would overload. That they name the right lines is only tested.
- **Better orders.** If any order would pass, then starting the largest surges first does. If that order passes, it's offered whenever yours fails or has a higher peak on some line. It never raises a peak.
- **Shedding with `s`.** Unplugging is only proposed when no order passes, and only on overloaded lines. What's left can be started. An essential appliance only goes if its line is still overloaded with all of that line's optional appliances gone.
- **How much `s` unplugs.** An essential appliance only goes if it wouldn't fit with the essential ones that stay. An optional one only goes if it wouldn't fit with the optional ones that stay and *all* the essential ones, even those that go. Another choice might unplug fewer.
- **Locks.** `s` never unplugs a locked appliance, or proposes to. An overloaded generator gets no proposal in just two cases: the locked appliances alone overload a line, or a line with a locked optional appliance can't carry its locked and essential ones together. What holds for `r` is in the next section.
- **Taking the advice.** Pressing `s` or `o` unplugs just the proposed appliances, if there are any, and starts that generator's largest surges first. Every other plug and every rating stays as it was.
- **Edits.** Plugging with `p`, unplugging and reordering lose no item and change no rating or lock. `p` puts the item in the line that was chosen. Adding, changing or deleting an item leaves the other items' names and ratings alone, and an edit that's refused changes nothing.
- **Undo and redo.** `z` keeps the plan that it leaves, and `y` gives back exactly the latest one that was kept, which `z` can then take back. That nothing but a change drops those is only tested.
- **Rounding.** A line's rating is rounded down and an appliance's draw up, by less than a watt. Reading the amount that you typed is only tested.
- **Short windows.** From 14 rows up, the rows that are allowed for messages and key help leave one for the table and one for the findings. That the screen keeps to those shares is only tested.
- **Saving.** Files are only written by the save, the rescue and the checklists. A window only saves if it's marked as changed, and then it always tries a save on leaving. A save only succeeds if it writes the plan, or if that's unchanged and a look finds the file intact. If it fails, a rescue is tried. The checklists are only written after such a look too. Unless the plan was piped in or has no file yet, that look reads the file and finds just the bytes that the window remembers. The checklists and a rescue are only written after a check that their file isn't the plan's. That the right plan goes to the right file, that the mark, the remembered bytes and the rescue's check are right, and that the file is looked at in time, are only tested.

## What's checked as it runs
- Every edit, and every file that's opened, is refused if something would have more plugs than outlets, or if two names would differ only in case. It's proved that nothing can skip this check, and that it refuses no valid plan.
- A checklist only gets its steps if the order passes. Otherwise it says DO NOT START, and why. It's proved that this check is exact, and that the steps are made from the order that it passed.
- A rewiring is checked before it's offered: every generator passes, no essential appliance loses power, no item is lost and no rating changes. The only plugs that change are those of the appliances that it moves, and none of those is locked. It's proved that nothing can skip these checks, and that all of this holds of the plan after Enter. If a check failed, `r` would show an error and change nothing. That the search always meets them, and that the screen's words match the moves, are only tested.

## What's only tested
The tests compare random camps, of up to three generators, with a slow model that tries every order. They check the following, which isn't proved.

- **Text.** The screens and the checklists have the right figures, marks, plugs and steps. The advice and the warnings have the right names, and the plug dialog has the right row for each outlet. No printed line passes 76 columns, and nothing is cut from a heading or the load table.
- **Keys.** Each key does its own job and no other, on the item or outlet that's selected. Looking at another screen keeps the selection, and the findings' keys stay with one generator.
- **Undo and notices.** Undo and redo retrace every change. No key takes an item away without a notice that names it, and that notice stays for as long as it should.
- **Small windows.** The findings and the checklists can be read in full in a window as small as 30 by 14, beside the selected row, the count of failures and any NOT SAVED. From 44 columns up, the tables keep their stars, their diamonds and each step's room.
- **Forms and edits.** A rating is read as it was typed. The form refuses a name that can't be seen or told from another, and takes any other. An edit leaves the other plugs and the startup orders as they should be, and never panics.
- **Orders and shedding.** The verdict after `o` or `s` is a pass, and the other generators' orders stay as they were. `s` keeps the smallest draws. Appliances that a file gives the same turn start from the top of the outline down.
- **Rewiring.** `r` finds the best wiring, or rightly says that there's none, when it's compared with a model that tries every wiring of up to 5 appliances. It keeps its promises for a larger plan, and gives the right startup orders, reasons and cautions. All of its answer can be read at 30 by 14, and it comes within 2 seconds for up to 100 appliances on 40 lines.
- **Locks.** `l` changes just the selected appliance's lock, and the form keeps it. Locks change no order, and no sheet that passes. No advice's words say to move a locked appliance. When `s` offers nothing, no choice of plugs to pull would keep the rules.
- **Earlier answers.** With nothing locked, the verdicts, orders and wirings of 260 random plans are those that were recorded from an earlier version.
- **Saving.** Each change is saved, and reads back as it was. A crash or a failing disk leaves the old plan or the new one. A failed save is tried again or printed on leaving, and a second copy of the program doesn't overwrite the first one's work.
- **Changed files.** A file that's replaced, cut short or deleted is noticed within 4 seconds and on leaving, and your work is then in the plan's file or a rescue file. An idle window says that its file has changed, just while that's so, and touches nothing.
- **Rescues.** After a failed save, the work is in the rescue file that's named, through a kill, a closed window or a power cut. A rescue leaves alone the plan's file, and any file whose contents aren't what this run last wrote there.

## The finer points
NOTES.md has the rules that must always hold, and the smaller ones that aren't given here.

### Ratings
Type a rating as whole watts (`1800`), up to 9,999,999, or as amps and volts (`15A 120V`). 0 volts, and amps with an exponent, are refused. An appliance's surge is the *extra* draw on top of its running watts. A generator's starting watts are its brief *total*, and may be left blank. The program knows only the ratings that you enter. If one socket of a generator has its own breaker, enter that socket as a cord.

### Names
The form refuses a name with nothing visible, or one that matches another item's, ignoring case, invisible characters and spaces at the ends, and counting any run of spaces, of any kind, as one. Names are stored as typed, less the spaces at their ends. A saved plan that has such names still opens, and its items can be edited without renaming them. Letters that merely look alike, such as Latin A and Cyrillic А, aren't caught.

### Locks
Lock what can't be dragged to another cord, or a spare that's to stay in its box. `r` and `s` leave a locked appliance's plug alone, and no advice says to move or unplug it. Its load still counts, and it takes its turn in any new order. You can still plug, unplug, edit and delete it, and the lock stays until you take it off.

Locks can leave no way to shed load. That's when the locked appliances alone overload a line, or when an essential appliance would have to go while a locked optional one stays on the overloaded line. The screen and the sheet then name those locks, and `s` does nothing for that generator. `r` may still find a wiring in the second case. Otherwise, take a lock off, or change a plug yourself.

### Rewiring
`r` moves unlocked appliances, and never cords, to outlets that have power. It may unplug optional appliances. Every essential one that has power keeps it, and every generator passes afterward. If it finds no such wiring, it proposes nothing, and `s` is the way out, unless locks prevent that too. It chooses by these, each of which only breaks ties in those before it:

1. The most essential appliances have power.
2. The fewest optional ones lose power.
3. The most optional ones have power.
4. The fewest cords and generators have a restart caution.
5. The fewest plugs change.

With up to 14 unlocked appliances and 40 powered lines, it finds the best wiring. For a larger plan it says that its wiring may not be the best. Locks aside, that still leaves out nothing that a free outlet would carry, nor an essential appliance that optional ones could make way for. It ranks no lower than taking every `s` and `o`, where those make every generator pass. The same plan always gets the same proposal. It took about half a second for 100 appliances on 40 lines, and 3 seconds for 3,000 on 300.

A generator that passes, with no plug changed below it, keeps its order. Any other starts its largest surge first, and among equal surges its own appliances go before newcomers.

The proposal lists each changed plug, each generator that only gets a new order, the restart cautions, and each appliance that's left without power. That's *locked* if it is, *no generator* if the plan has none, *too big* if no line could start it even alone, *no free outlet* if a full line could carry it with the rest, and otherwise *not enough power*.

### Stray keys and the selection
With no form open, every letter is a command. So if you forget `a` and type a name, it may delete, undo, unplug or quit. The notice from `x`, `z` or `y` stays until an arrow key, a change or another notice, and `z` and `y` put things back. But the notice only tells of the latest step, another change ends what `y` can redo, and neither key reaches into an earlier run.

Looking at another screen leaves the outline's selection where it is. After `s`, the findings stay with that generator until you move the selection.

### Small windows and long names
A window needs 30 columns and 14 rows. From there up, with no dialog open, it always shows the selected row, how many generators fail, and any NOT SAVED with the rescue file's name. Other text gives way, and `m` pages through the findings.

No line of a checklist passes 76 columns. A long name wraps, and in the load table its figures stay on its first line.

### Saving and rescue files
Each change is saved at once, to the file that you named. If that's missing, the program starts a new plan, and if you name none, it uses power-plan.json.

If a save fails, or something else has changed the file, the screen says NOT SAVED, and your work goes at once to power-plan-rescue-N.json in the current folder, with the lowest free N from 1. The notice names that file, or says that there's no rescue copy, and so does the message on leaving. It's an ordinary plan, which you can open, and it follows every change until a save succeeds. A run keeps to one rescue file unless something else changes it, and the program never deletes one.

The program looks at the plan's file every 2 seconds, and only its contents count. Once you've made a change, it also looks on leaving. It then writes a deleted file again, and takes any other difference as above. A kill or a power cut before the next look can still lose what was in a spoiled file. A window in which you've changed nothing just says that the file has changed, and saves nothing.
