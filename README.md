# Field Kitchen Power Plan

`powerplan` is a full-screen terminal program for planning a relief kitchen's power. Enter each generator, cord and appliance from its label, and plug them together in an outline. It shows the load on every cord, checks that each motor's surge fits in the startup order, offers a better order or says what to unplug, and prints a checklist for each generator.

    Item                               Outlets       Running  Startup peak Load
    Red Honda                              2/2 1,300/3,000 W 2,200/3,500 W ████▒▒··
    ├ Orange cord                          2/3 1,000/1,800 W 2,200/1,800 W ✗ OVER
    │ ├ Soup warmer                                    800 W
    │ └ Fridge ★                                       200 W      +1,200 W
    └ Work lights ★                                    300 W

## Running it

    stet build                        # writes tmp/main
    cp examples/camp.json tmp/
    tmp/main tmp/camp.json            # opens the plan, or starts one if the file is missing
    tmp/main --print tmp/camp.json    # prints the checklists, a sheet each, to pipe to a printer

In the example, press `o` to put the Honda's order right. Then go down to the Yamaha, and press `s` to unplug the coffee urn. Each change is saved at once. With no file, the plan is kept in power-plan.json.

| Where | Key | What it does |
|-|-|-|
| Any screen | `1` `2` `3`, or ← → | Shows the outline, the startup orders or the checklists |
| | ↑ ↓ | Selects or scrolls |
| | `z`, `q` | Undoes, quits |
| Outline | `g` `c` `a` | Adds a generator, a cord or an appliance. ★ marks an essential one |
| | `e` or Enter, `x` | Edits, deletes |
| | `p`, `u` | Plugs in, with a preview of each outlet, and unplugs |
| Outline and startup | `o` | Takes the better order for the selected item's generator |
| | `s` | Sheds load: unplugs what's proposed, and takes the best order for the rest |
| Startup | `-` `+` | Starts the selected appliance earlier or later |
| Checklists | `w` | Writes them to power-checklists.txt in the current folder, replacing it |

Type a rating as whole watts (`1800`), up to 9,999,999, or as amps and volts (`15A 120V`). An appliance's surge is the *extra* draw on top of its running watts. A generator's starting watts are its brief *total*, and may be left blank. The program knows only the ratings that you enter. If one socket of a generator has its own breaker, enter that socket as a cord.

## What's proved
For every plan:
- Each appliance's load counts once against every cord and generator above it, and against no other.
- An order passes exactly when, on each of those, the running load fits and each surge fits on top of everything already running.
- If any order would pass, then starting the largest surges first does, and that's the order on offer when yours fails. An offer never raises the peak on any cord or generator.
- Unplugging is only proposed when no order passes, and only on overloaded lines. An essential appliance is only proposed if its line is still overloaded with all of that line's optional appliances gone. What's left can be started.

## What's checked as it runs
- Every edit, and every file that's opened, is refused if something would have more plugs than outlets.
- A checklist only gets its steps if the order passes. Otherwise it says DO NOT START, and why.

## What's only tested
- Reading typed ratings, the edits themselves, carrying out an offer or a proposal, and the text on the screens and checklists. Random kitchens are compared with a slow model that tries every order.
- No appliance can be dropped from a proposal, given that essential ones have first call on every line. The proposal may still not be the shortest one.
- A crash or a failing disk leaves the old plan or the new one, and a second copy of the program doesn't overwrite the first one's work.
