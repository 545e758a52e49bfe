# Field Kitchen Power Plan

`powerplan` is a full-screen terminal program for planning a relief kitchen's power. Enter each generator, cord and appliance from its label, and plug them together in an outline. It shows the load on every cord, checks that each motor's surge fits in the startup order, offers a better order, says what to unplug or finds other outlets, and prints a checklist for each generator.

    Item                               Outlets       Running  Startup peak Load
    Red Honda                              2/2 1,300/3,000 W 2,200/3,500 W ████▒▒··
    ├ Orange cord                          2/3 1,000/1,800 W 2,200/1,800 W ✗ OVER
    │ ├ Soup warmer                                    800 W
    │ └ Fridge ★                                       200 W      +1,200 W
    └ Work lights ★                                    300 W

## Running it

    stet build                        # writes tmp/main
    cp examples/camp.json tmp/
    tmp/main tmp/camp.json            # opens the plan, or starts one if the file is missing
    tmp/main --print tmp/camp.json    # prints the checklists, a sheet each, to pipe to a printer

No line of a checklist passes 76 columns. A long name wraps, and in the load table its figures stay on its first line.

In the example, press `o` to put the Honda's order right. Then go down to the Yamaha, and press `s` to unplug the coffee urn. Or press `r` instead, which moves three plugs and keeps everything running. Each change is saved at once. With no file, the plan is kept in power-plan.json.

If a save fails, or something else has changed the file, the screen says NOT SAVED, and your work goes at once to power-plan-rescue-N.json in the current folder, with the lowest free N from 1. The notice names that file, or says that there's no rescue copy, and so does the message on leaving. It's an ordinary plan, which you can open, and it follows every change until a save succeeds. A run keeps to one rescue file unless something else changes it, and the program never deletes one.

The program looks at the plan's file every 2 seconds, and only its contents count. Once you've made a change, it also looks on leaving. It then writes a deleted file again, and takes any other difference as above. A kill or a power cut before the next look can still lose what was in a spoiled file. A window in which you've changed nothing just says that the file has changed, and saves nothing.

| Where | Key | What it does |
|-|-|-|
| Any screen | `1` `2` `3`, or ← → | Shows the outline, the startup orders or the checklists |
| | ↑ ↓ | Selects or scrolls |
| | `z`, `y` | Undoes, and redoes until you make another change. Each says what it did |
| | `q` | Quits |
| Outline | `g` `c` `a` | Adds a generator, a cord or an appliance. ★ marks an essential one |
| | `e` or Enter, `x` | Edits, deletes |
| | `p`, `u` | Plugs in, with a preview of each outlet, and unplugs |
| | `l` | Locks the selected appliance where it is, or unlocks it. ◆ marks a locked one |
| Outline and startup | `o` | Takes the better order for the selected item's generator |
| | `s` | Sheds load: unplugs what's proposed, and takes the best order for the rest |
| | `r` | Rewires: proposes an outlet for every appliance. Enter takes that as one change, and Esc leaves it |
| | `m` | Shows more of the findings, if they don't all fit |
| Startup | `-` `+` | Starts the selected appliance earlier or later |
| Checklists | `w` | Writes them to power-checklists.txt in the current folder, replacing it. It refuses if the plan's file isn't as this window last read or saved it |

With no form open, every letter is a command. So if you forget `a` and type a name, it may delete, undo, unplug or quit. The notice from `x`, `z` or `y` stays until an arrow key, a change or another notice, and `z` and `y` put things back. But the notice only tells of the latest step, another change ends what `y` can redo, and neither key reaches into an earlier run.

Looking at another screen leaves the outline's selection where it is. After `s`, the findings stay with that generator until you move the selection.

A window needs 30 columns and 14 rows. From there up, with no dialog open, it always shows the selected row, how many generators fail, and any NOT SAVED with the rescue file's name. Other text gives way, and `m` pages through the findings.

Type a rating as whole watts (`1800`), up to 9,999,999, or as amps and volts (`15A 120V`). 0 volts, and amps with an exponent, are refused. An appliance's surge is the *extra* draw on top of its running watts. A generator's starting watts are its brief *total*, and may be left blank. The program knows only the ratings that you enter. If one socket of a generator has its own breaker, enter that socket as a cord.

The form refuses a name with nothing visible, or one that matches another item's, ignoring case, invisible characters and spaces at the ends, and counting any run of spaces, of any kind, as one. Names are stored as typed, less the spaces at their ends. A saved plan that has such names still opens, and its items can be edited without renaming them. Letters that merely look alike, such as Latin A and Cyrillic А, aren't caught.

## Locks
Lock what can't be dragged to another cord, or a spare that's to stay in its box. `r` and `s` leave a locked appliance's plug alone, and no advice says to move or unplug it. Its load still counts, and it takes its turn in any new order. You can still plug, unplug, edit and delete it, and the lock stays until you take it off.

Locks can leave no way to shed load. That's when the locked appliances alone overload a line, or when an essential appliance would have to go while a locked optional one stays on the overloaded line. The screen and the sheet then name those locks, and `s` does nothing for that generator. `r` may still find a wiring in the second case. Otherwise, take a lock off, or change a plug yourself.

## Rewiring
`r` moves unlocked appliances, and never cords, to outlets that have power. It may unplug optional appliances. Every essential one that has power keeps it, and every generator passes afterward. If it finds no such wiring, it proposes nothing, and `s` is the way out, unless locks prevent that too. It chooses by these, each of which only breaks ties in those before it:

1. The most essential appliances have power.
2. The fewest optional ones lose power.
3. The most optional ones have power.
4. The fewest cords and generators have a restart caution.
5. The fewest plugs change.

With up to 14 unlocked appliances and 40 powered lines, it finds the best wiring. For a larger plan it says that its wiring may not be the best. Locks aside, that still leaves out nothing that a free outlet would carry, nor an essential appliance that optional ones could make way for. It ranks no lower than taking every `s` and `o`, where those make every generator pass. The same plan always gets the same proposal. It took about half a second for 100 appliances on 40 lines, and 3 seconds for 3,000 on 300.

A generator that passes, with no plug changed below it, keeps its order. Any other starts its largest surge first, and among equal surges its own appliances go before newcomers.

The proposal lists each changed plug, each generator that only gets a new order, the restart cautions, and each appliance that's left without power. That's *locked* if it is, *no generator* if the plan has none, *too big* if no line could start it even alone, *no free outlet* if a full line could carry it with the rest, and otherwise *not enough power*.

## What's proved
These hold for every plan. A *line* is a cord or a generator. The proofs cover the decisions, and not the words and figures that are drawn or printed, or which item a key acts on. Those are only tested. Nor do the proofs rule out an internal error that stops a key from doing its job.

- **Loads.** Each appliance's load counts once against every line above it, and against no other. The appliances that are listed as having no power are just those that no generator reaches.
- **Verdicts.** An order passes exactly when, on every line, the running load fits and each surge fits on top of everything already running. An exact fit passes. A startup step is judged bad exactly when it's short of room on some line. Every generator has a verdict, which is always for the plan in this window, even if the file has since changed.
- **Warnings.** There are as many warnings as lines that the present order overloads. When the order passes, there are as many cautions as lines that a motor's restart would overload. That they name the right lines is only tested.
- **Better orders.** If any order would pass, then starting the largest surges first does. If that order passes, it's offered whenever yours fails or has a higher peak on some line. It never raises a peak.
- **Shedding with `s`.** Unplugging is only proposed when no order passes, and only on overloaded lines. What's left can be started. An essential appliance only goes if its line is still overloaded with all of that line's optional appliances gone.
- **How much `s` unplugs.** An essential appliance only goes if it wouldn't fit with the essential ones that stay. An optional one only goes if it wouldn't fit with the optional ones that stay and *all* the essential ones, even those that go. Another choice might unplug fewer.
- **Locks.** `s` never unplugs a locked appliance, or proposes to. An overloaded generator gets no proposal in just two cases: the locked appliances alone overload a line, or a line with a locked optional appliance can't carry its locked and essential ones together. For `r`, see the next section.
- **Taking `s` or `o`** unplugs just the proposed appliances, if there are any, and starts that generator's largest surges first. Every other plug and every rating stays as it was.
- **Edits.** Plugging with `p`, unplugging and reordering lose no item and change no rating or lock. `p` puts the item in the line that was chosen. Adding, changing or deleting an item leaves the other items' names and ratings alone, and an edit that's refused changes nothing.
- **Undo and redo.** `z` keeps the plan that it leaves, and `y` gives back exactly the latest one that was kept, which `z` can then take back. That nothing but a change drops those is only tested.
- **Rounding.** A line's rating is rounded down and an appliance's draw up, by less than a watt. Reading the amount that you typed is only tested.
- **Saving.** Files are only written by the save, the rescue and the checklists. A window only saves if it's marked as changed, and then it always tries a save on leaving. A save only succeeds if it writes the plan, or if that's unchanged and a look finds the file intact. If it fails, a rescue is tried. The checklists are only written after such a look too. Unless the plan was piped in or has no file yet, that look reads the file and finds just the bytes that the window remembers. The checklists and a rescue are only written after a check that their file isn't the plan's. That the right plan goes to the right file, that the mark, the remembered bytes and the rescue's check are right, and that the file is looked at in time, are only tested.

## What's checked as it runs
- Every edit, and every file that's opened, is refused if something would have more plugs than outlets, or if two names would differ only in case. It's proved that nothing can skip this check, and that it refuses no valid plan.
- A checklist only gets its steps if the order passes. Otherwise it says DO NOT START, and why. It's proved that this check is exact, and that the steps are made from the order that it passed.
- A rewiring is checked before it's offered: every generator passes, no essential appliance loses power, no item is lost and no rating changes. The only plugs that change are those of the appliances that it moves, and none of those is locked. It's proved that nothing can skip these checks, and that all of this holds of the plan after Enter. If a check failed, `r` would show an error and change nothing. That the search always meets them, and that the screen's words match the moves, are only tested.

## What's only tested
Random camps, with up to three generators, are compared with a slow model that tries every order.

- The text on the screens and checklists: the figures, the marks, each outlet's row in the plug dialog, the names in the advice and the warnings, and the plugs and steps. That each key does its own job and no other, on the item or outlet that's selected, and that undo and redo retrace every change.
- That no key takes an item away without a notice that names it, and how long that stays. That looking at another screen keeps the selection, and that the findings' keys stay with one generator.
- That the findings and the checklists can be read in full in a window as small as 30 by 14, beside the selected row, the count of failures and any NOT SAVED, and that the tables keep their stars, their diamonds and each step's room from 44 columns.
- That no printed line passes 76 columns, with nothing cut from a heading or the load table.
- That the verdict after `o` or `s` is a pass, and that the other generators' orders stay as they were.
- That `r` finds the best wiring, or rightly says that there's none: it's compared with a model that tries every wiring of up to 5 appliances. Also what it promises for a larger plan, its startup orders, its reasons and cautions, that all of it can be read at 30 by 14, and that it answers within 2 seconds.
- That `l` changes just the selected appliance's lock, that the form keeps it, and that locks change no order and no sheet that passes. That no advice's words say to move a locked appliance, and that when `s` offers nothing, no choice of plugs to pull would keep the rules.
- That with nothing locked, the verdicts, orders and wirings of 260 random plans are those from before there were locks.
- Reading the amount from what's typed.
- That the form refuses a name that can't be seen or told from another, and takes any other.
- That an edit leaves the other plugs and the startup orders as they should be, and that it never panics.
- That the smallest draws are the ones kept, and that equal turns start from the top of the outline down.
- Each change is saved, and reads back as it was. A crash or a failing disk leaves the old plan or the new one, a failed save is tried again or printed on leaving, and a second copy of the program doesn't overwrite the first one's work.
- A file that's replaced, cut short or deleted is noticed within 4 seconds and on leaving, and your work is then in the plan's file or a rescue file. An idle window says that its file has changed, just while that's so, and touches nothing.
- After a failed save, the work is in the rescue file that's named, through a kill, a closed window or a power cut. A rescue leaves alone the plan's file, and any whose contents aren't what this run last wrote there.
