# Reviews

## 2027-01-09, at 92105be

I read the rules, the views and the claims, and tried the page in Chromium. I looked hardest at repairs and the shift change's sheet, which are new since the last review.

- **Repairs:** one and two, of pairs and of a scanner that keeps to an area, refused, double-clicked, and with the earlier runs ageing out.
- **Whole months:** 400 made-up warehouses with hidden faults followed the plan for up to 90 shifts, by the sheet and the chores, and repaired each Hungry scanner. Nothing panicked, no filled sheet was refused, and nothing sound was blamed.
- **Size:** a whole shift change with 300 batteries and 150 scanners, and with too few batteries. Each test took under a minute, typing and all.
- **Also:** a backup that's cut short, odd and repeated names, the CSV, an overdue battery, and 450 random steps with reloads. Each battery kept one card, and the chargers were never overfilled.

In the cases below, every run starts at 100% and takes 8 hours. An ordinary one comes back at 40%, and a bad one at 10%. "The ticket's board" is that of the ticket on repairs: six batteries with 12 runs each, in three scanners in turn, where S-2 is Hungry.

### Bug 1: after a second repair, a sound battery is called Worn for the scanner's old drain

**Input.** Create a board with 6 batteries, 3 scanners and 3 slots.
1. Twice over, record ordinary runs of B-01 in S-1 and B-03 in S-3, and a bad run of B-02 in S-2. B-02 and S-2 are Unsure.
2. Record a repair of S-2. It doesn't work: record two more bad runs of B-02 in S-2.
3. Record a second repair of S-2, and then one ordinary run of B-04 in S-2.

**Right answer.** B-02 stays Unsure. It has only been in S-2 before the latest repair, and no other battery was in S-2 then. B-04's run is just what a repair that worked would give. The ticket says "A sound battery isn't made to answer for the scanner's old drain", and SPEC.md that two parts only ever used together are never blamed separately.

**What it did.** B-02 is Worn, and is under "Faults found". Its page says "It adds about 49% to the drain. Nothing else that it was used with accounts for its 4 runs", and offers "Move to Suspect". All four runs that it lists are in "S-2 (before repair)". The question and its suggested swap are gone.

I saw it in two other ways:
- **An area.** On a board with the same 72 runs, all ordinary, add S-4 in a new area, Dock. Give it three bad runs there, with different batteries, a repair, three more, and a second repair. After one ordinary run of S-4 on the Main floor, Dock is Draining, at +49%.
- **A battery that had been cleared.** On the ticket's board, add B-07 and give it three bad runs in S-2. Repair S-2, and record bad runs in it of B-01, B-07, B-02, B-07, B-03 and B-07. Repair it again. B-07 is "No fault found". Leave it idle while the other six have 12 ordinary runs each, and it's Worn, at +49%.

### Bug 2: weeks after a repair, an idle, sound battery is planned at the scanner's old drain

**Input.** On the ticket's board, add B-07. Give it six ordinary runs in S-1 and S-3, and then one bad run in S-2. Record a repair of S-2. B-07's card says "Lasts a shift: 11 h". Leave it in Ready while the other six have 12 ordinary runs each, in the three scanners in turn.

**Right answer.** It still lasts a shift, and runs low in S-1 at about 17:35 if it's lent at 06:00. It has done nothing since, and its one bad run was already put down to S-2. The ticket says that what the earlier runs showed about batteries still stands. If S-2 is left unrepaired and Hungry, the card goes on saying 11 h.

**What it did.** The card says "Lasts only 7 h 20" and "Fast run: B-07 in S-2. Allowing 1.5× the drain." It's planned to run low at 13:55, so it can't go out for a shift without a swap. README.md only warns that a battery which was *mostly* used in that scanner may become Unsure. This happened in 25 of the 400 warehouses that followed the plan, which leaves spare batteries idle. Retiring S-2 does the same.

### For the owner to decide

I tried each of these. README.md names all but the last.

1. **Should a verdict outlast the runs from before a repair?** A battery whose four runs were all in the repaired scanner becomes Unsure, if it's idle while the others have 12 more. That happens to a Worn one, though the ticket says "a Worn one stays Worn", and a battery in Suspect is always idle. It happens to a sound one too, and did in 19 of the 400 warehouses.
2. **Should one good run clear a repaired scanner?** On the ticket's board, repair S-2 and give it one ordinary run. If it then goes bad again for three runs with a new battery, that battery is Worn and S-2 is "No fault found".
3. **Should a repair end the battery's allowance too?** If S-1 flattens B-01 in 20 minutes and is then repaired, B-01 still "Lasts only 10 min", at 40× the drain. It stays so until it's lent by hand.
4. **Is three times enough for a scanner?** Before that repair, the plan sends B-04 out in S-1 at 06:00 with its first swap at 09:50. If S-1 is at fault, it dies at 06:20.
5. **Should retiring a scanner's only spare come with a warning?** Setup says nothing. The card on the Board changes to "Runs low at 10:25, with no spare".
6. **Should a scanner get a battery that would last most of its shift?** On a new board with one battery, at 95%, it gets none.
7. **Should shifts allow for a change of the clocks ahead?** On the Saturday night before they go forward, Sunday's 06:00 shift is planned for 07:00 to 15:00.
8. **Should a scanner's page open from somewhere besides Diagnosis?** That lists none until a run counts. If a new warehouse's only run is a 20-minute death in S-1, that's planned at 3× the drain, and there's no way to record its repair.
