# Reviews

## 2027-01-09, at 92105be

I read the rules, the views and the claims, and tried the page in Chromium. I looked hardest at repairs and the shift change's sheet, which are new since the last review.

- **Repairs:** one and two, of pairs and of a scanner that keeps to an area, refused, double-clicked, and with the earlier runs ageing out.
- **Whole months:** 400 made-up warehouses with hidden faults followed the plan for up to 90 shifts, by the sheet and the chores, and repaired each Hungry scanner. Nothing panicked, no filled sheet was refused, and nothing sound was blamed.
- **Size:** a whole shift change with 300 batteries and 150 scanners, and with too few batteries. Each test took under a minute, typing and all.
- **Also:** a backup that's cut short, odd and repeated names, the CSV, an overdue battery, and 450 random steps with reloads. Each battery kept one card, and the chargers were never overfilled.

In the cases below, every run starts at 100% and takes 8 hours. An ordinary one comes back at 40%, and a bad one at 10%. "The ticket's board" is that of the ticket on repairs: six batteries with 12 runs each, in three scanners in turn, where S-2 is Hungry.

### Bug 1: after a second repair, a sound battery is called Worn for the scanner's old drain

**Input.** Create a board with 6 batteries, 3 scanners and 3 slots.
1. Twice over, record ordinary runs of B-01 in S-1 and B-03 in S-3, and a bad run of B-02 in S-2. B-02 and S-2 are Unsure.
2. Record a repair of S-2. It doesn't work: record two more bad runs of B-02 in S-2.
3. Record a second repair of S-2, and then one ordinary run of B-04 in S-2.

**Right answer.** B-02 stays Unsure. It has only been in S-2 before the latest repair, and no other battery was in S-2 then. B-04's run is just what a repair that worked would give. The ticket says "A sound battery isn't made to answer for the scanner's old drain", and SPEC.md that two parts only ever used together are never blamed separately.

**What it did.** B-02 is Worn, and is under "Faults found". Its page says "It adds about 49% to the drain. Nothing else that it was used with accounts for its 4 runs", and offers "Move to Suspect". All four runs that it lists are in "S-2 (before repair)". The question and its suggested swap are gone.

I saw it in two other ways:
- **An area.** On a board with the same 72 runs, all ordinary, add S-4 in a new area, Dock. Give it three bad runs there, with different batteries, a repair, three more, and a second repair. After one ordinary run of S-4 on the Main floor, Dock is Draining, at +49%.
- **A battery that had been cleared.** On the ticket's board, add B-07 and give it three bad runs in S-2. Repair S-2, and record bad runs in it of B-01, B-07, B-02, B-07, B-03 and B-07. Repair it again. B-07 is "No fault found". Leave it idle while the other six have 12 ordinary runs each, and it's Worn, at +49%.

### Bug 2: weeks after a repair, an idle, sound battery is planned at the scanner's old drain

**Input.** On the ticket's board, add B-07. Give it six ordinary runs in S-1 and S-3, and then one bad run in S-2. Record a repair of S-2. B-07's card says "Lasts a shift: 11 h". Leave it in Ready while the other six have 12 ordinary runs each, in the three scanners in turn.

**Right answer.** It still lasts a shift, and runs low in S-1 at about 17:35 if it's lent at 06:00. It has done nothing since, and its one bad run was already put down to S-2. The ticket says that what the earlier runs showed about batteries still stands. If S-2 is left unrepaired and Hungry, the card goes on saying 11 h.

**What it did.** The card says "Lasts only 7 h 20" and "Fast run: B-07 in S-2. Allowing 1.5× the drain." It's planned to run low at 13:55, so it can't go out for a shift without a swap. README.md only warns that a battery which was *mostly* used in that scanner may become Unsure. This happened in 25 of the 400 warehouses that followed the plan, which leaves spare batteries idle. Retiring S-2 does the same.

### For the owner to decide

I tried each of these. README.md names all but the last.

1. **Should a verdict outlast the runs from before a repair?** A battery whose four runs were all in the repaired scanner becomes Unsure, if it's idle while the others have 12 more. That happens to a Worn one, though the ticket says "a Worn one stays Worn", and a battery in Suspect is always idle. It happens to a sound one too, and did in 19 of the 400 warehouses.
2. **Should one good run clear a repaired scanner?** On the ticket's board, repair S-2 and give it one ordinary run. If it then goes bad again for three runs with a new battery, that battery is Worn and S-2 is "No fault found".
3. **Should a repair end the battery's allowance too?** If S-1 flattens B-01 in 20 minutes and is then repaired, B-01 still "Lasts only 10 min", at 40× the drain. It stays so until it's lent by hand.
4. **Is three times enough for a scanner?** Before that repair, the plan sends B-04 out in S-1 at 06:00 with its first swap at 09:50. If S-1 is at fault, it dies at 06:20.
5. **Should retiring a scanner's only spare come with a warning?** Setup says nothing. The card on the Board changes to "Runs low at 10:25, with no spare".
6. **Should a scanner get a battery that would last most of its shift?** On a new board with one battery, at 95%, it gets none.
7. **Should shifts allow for a change of the clocks ahead?** On the Saturday night before they go forward, Sunday's 06:00 shift is planned for 07:00 to 15:00.
8. **Should a scanner's page open from somewhere besides Diagnosis?** That lists none until a run counts. If a new warehouse's only run is a 20-minute death in S-1, that's planned at 3× the drain, and there's no way to record its repair.

## 2027-01-09, at 95e80a2

I looked where the review above didn't, and go on with its numbers. Its bugs are still there, since the code hasn't changed.

- **Equipment that changes over time:** faults that start after batteries have been replaced, on the page and in 12 made-up warehouses that followed the plan for 100 days.
- **Suggested swaps:** for very fast pairs, and what they cost the other scanners.
- **Speed with many open questions,** in the released site, with up to 300 batteries and 300 scanners.
- **No bug found in:** two tabs at once with a repair, a form and a sheet open, double clicks on Delete and Retire, refused changes in Setup, or an overdue battery that's left unticked on the sheet.

I saw each case in Chromium, but for those marked "rules only", where I called the rules from a test. Runs start at 100% and take 8 hours, unless I say otherwise. "The steady board" has six batteries with 12 runs each, in three scanners in turn, all back at 40%.

### Bug 3: once batteries have been replaced, a scanner that goes hungry isn't found, and sound batteries can be called Worn

**Input.** On the steady board, retire all six batteries and add six new ones. Give each 12 runs in the scanners in turn, back at 40%. Then give each 60 more, where S-2's come back at 22% and the others' at 40%.

**Right answer.** S-2 is Hungry, at +30%. Its last 120 runs, with six batteries, have all drained that much faster than the other scanners'. Finding such a scanner is what SPEC.md asks for, and the same runs do make it Hungry at +30% if no battery was retired (rules only).

**What it did.** S-2 is "No fault found", at +9%, and the Board says "Faults found: None so far". Its page says "In 48 runs, there's no sign that it adds much to the drain", above twelve runs that all read "9.8 vs 8.2%/h". Half of those 48 are the retired batteries' runs, from before the fault.

I saw it in four other ways:
- **At +50%,** with S-2's runs back at 10%, it's still Unsure after the 120: "it's too early to say". The swap that "would settle it" has already been run 20 times, and expects "9.7% an hour if S-2 is at fault, and 9.6% an hour if not". Every such run drained 11.3%.
- **Sound batteries are blamed.** If the work gets heavier instead, so that all 60 runs come back at 16% in every scanner, all six new batteries are Worn, at +40%, with "Move to Suspect" offered. Their first 12 runs were just like the old ones'. With none retired, nothing is blamed.
- **A room that turns cold** and adds 30% stays "No fault found", where it's Draining with none retired (rules only).
- **Replacing a third of them is enough.** With 12 batteries and 5 scanners, following the plan and its suggested swaps, a scanner that went to +30% was Hungry in 9 days. If four batteries had been replaced 20 days before, it was still Unsure after 60 (rules only).

### Bug 4: a large board with many open questions freezes every minute, and a shift change takes minutes

**Input.** Create a board with 300 batteries, 250 scanners and 200 slots. Record one run for each scanner, each with its own battery, as after a first shift. Ordinary ones use about 56%, give or take 3. Three batteries in ten, and one scanner in twenty, drain 1.4 times as fast. Put every battery in Ready, full, and open the page between 07:00 and 08:00. It has 72 questions.

**Right answer.** A few seconds for each step, and no freeze while nobody touches it. With 300 batteries, 150 scanners and 4,500 runs that leave no question open, it loads in a second and does a shift change in under five.

**What it did.** These are the released site's times, on four cores.

| Scanners | Loading | Opening a handover | The sheet's Next and Record | Frozen in each idle minute |
|-|-|-|-|-|
| 250 | 15 to 23 s | 13 s | 68 s | 17 to 19 s |
| 300, the most that a new board allows | 29 to 41 s | 26 to 94 s | 141 to 166 s | 24 to 26 s |

With 200 scanners and two batteries in ten worn, the sheet took 18 s. With 100 batteries and 50 scanners, everything took under a second.

### Bug 5: a suggested swap for a very fast pair is said to be on the plan, but isn't, and the reason that's given is false

**Input.** On the steady board, add B-07 and S-4, and record three runs in which they go flat together in 2 hours. At 06:00, with every battery full and in Ready, press "Add to the plan" on "B-07 or S-4?".

**Right answer.** B-07 goes out in S-1 with a swap, as it does if the pair lasted 3 hours. The form accepts that loan by hand, with a swap at 07:35. Or else the page says why it won't plan it.

**What it did.** The Board says "A swap is on the plan", but no chore sends B-07 to S-1, or B-01 to S-4. Both steps say "Waiting until the battery is charged and free, the scanner is working, and nobody needs the spares", though all of that is so already. Ten more full batteries make no difference, and a pair that lasts 2 h 20 does the same. The harm is small, since ordinary loans settled the question within a day (rules only).

### For the owner to decide

README.md names 9, 10, 12, 13 and 14, at least in part.

9. **Should a battery in Ready be topped up when a shift needs it?** Take three batteries, three scanners and three slots, where every run has come back at 22%. At 01:00 the batteries are in Ready at 85%. The next shift has "1 of 3 scanners covered", as "the batteries left can't cover it", and all three slots stay free. At 79% they're charged, and it's 3 of 3.
10. **Should adding a suggested swap warn that a picker will go without?** On bug 5's board, with a pair that lasts 3 hours, "Add to the plan" takes this shift from 4 of 4 scanners covered to 3 of 4. S-3 gets no battery, and Diagnosis doesn't say so.
11. **Should the plan try out new batteries?** It passes over Untested ones while it has enough others. With 20 batteries and 5 scanners, four new ones were never sent out in 80 days (rules only).
12. **Should a night count as use if the supervisor comes in early?** A battery that was due at 22:00 and is read at 05:15 is filled in as used for 15 h 15, and not 8 h. If that's accepted, the run has half its real drain. In my trial, batteries were then planned to run low up to 85 minutes early, and never late (rules only).
13. **Should the sheet be filled again once its shift has changed?** Press Next at 05:00, and Back and Next at 05:50. It still says "No shift will be under way in 30 minutes, so nothing goes out."
14. **Should a tab with the page from before there were repairs be stopped from saving?** One handover in the page of 7effb15 erased the saved repair, and the marks on its runs, with no warning.
15. **Should a warehouse's only area be in doubt because it's cold?** Tick Cold on the steady board. "Is Main floor at fault?" stays open after 72 runs. The heat map calls 6.3% an hour usual, where every run drained 7.5%, and shades all 18 squares.
