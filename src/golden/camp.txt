Checklist for Red Honda
=======================

DO NOT START. Change the plan, and print this again.

  - A better order would pass: Fridge, Soup warmer, Work lights.
  - Orange cord reaches 2,200 W as Fridge starts, and is rated for 1,800 W.

Load on      Running    Rated  Startup peak    Rated
Red Honda    1,300 W  3,000 W       2,200 W  3,500 W
Orange cord  1,000 W  1,800 W       2,200 W  1,800 W
Checklist for Blue Yamaha
=========================

DO NOT START. Change the plan, and print this again.

  - No order is enough. Unplug Coffee urn.
  - Yellow cord carries 1,810 W, and is rated for 1,560 W.

Load on      Running    Rated  Startup peak    Rated
Blue Yamaha  1,810 W  2,000 W       1,810 W  2,400 W
Yellow cord  1,810 W  1,560 W       1,810 W  1,560 W
Checklist for Old Champion
==========================

Before starting
  [ ] Switch every appliance off. If one has no switch, leave it unplugged
      until its turn below.
  [ ] Plug Water pump into Old Champion.
  [ ] Plug Black cord into Old Champion.
  [ ] Plug Rice cooker into Black cord.
  [ ] Start Old Champion, and let it settle.

Switch on in this order, and let each one settle before the next
  [ ] 1. Water pump (750 W + 1,500 W surge, essential)
  [ ] 2. Rice cooker (700 W, essential)

Load on       Running    Rated  Startup peak    Rated
Old Champion  1,450 W  3,500 W       2,250 W  4,000 W
Black cord      700 W  1,875 W         700 W  1,875 W
Appliances with no power
========================

  - Fan
