# Scanner Battery Rotation Board

This is a board for the supervisor who hands out a warehouse's scanner batteries. You record each battery's charge as it changes hands, and the page learns which batteries are worn, which scanners are hungry and which rooms are cold enough to matter. It plans this shift and the next, shares out the chargers, and suggests how to settle a diagnosis that it isn't sure of.

To start, read [Its words](#its-words) and [A first shift](#a-first-shift). The rest is for looking things up: [what's proved](#the-rules-that-always-hold), [the finer rules](#finer-rules-and-limits) and [the code](#the-code).

## Its words

- A **handover** reads a battery's charge and moves it to Charging, Waiting, Ready, In use or Suspect. A Waiting battery needs a charger but has no slot yet, and one in Suspect is set aside.
- The **form** records one handover, and the **sheet** records a whole shift change.
- A **loan** puts a battery in a scanner until a set time. When the battery is read back, that's a **run**, and its **drain** is the charge that it used in an hour.
- A battery **runs low** at 10%, unless you change that. A **swap** replaces it by then, and the battery that takes over is the scanner's **spare**.
- An **assignment** is a shift or a loan that the plan covers to its end. A **gap** is one that it can't.
- A **chore** is a handover that the plan asks for. A **top-up** is a turn on a charger for a nearly full battery.
- A **part** is a battery, a scanner or a work area. Its **verdict** is Untested, No fault found or Unsure, unless it's **blamed**. A blamed battery is Worn, a scanner Hungry, and an area Draining.
- A **pair** is a battery and a scanner that have only been used with each other. A **suggested swap** tries Unsure parts, such as a pair's halves, with other equipment.
- A **fast run** drained far more than was expected. Its battery and scanner then get an **allowance**, which means that they're planned to drain that fast again.

## A first shift

Run `stet run --watch`, which needs Node 22.15 or later, and open http://127.0.0.1:8080. This example starts at 06:00, with a new warehouse's first shift. At another hour its times will differ, and from 21:30 until 05:30 nothing goes out.

1. Press **My warehouse**. Enter 6 batteries, 3 scanners and 3 charger slots, and press **Create the board**. B-01 to B-06 are in Ready.
2. Press **Shift change**, and then **Next**, since nothing is coming back. The sheet puts B-01 in S-1, B-02 in S-2 and B-03 in S-3. Press **Record shift change**, and each of their cards says "Lasts until 14:00".
3. At 14:00, press **Shift change** again. Enter charges of 40 for B-01, 40 for B-02 and 10 for B-03. The 8 hours that they were used are filled in.
4. Press **Next**. B-04 to B-06 go out, and the other three go on the chargers. S-3's row already says "It won't last until 22:00, so the plan has a swap: B-01 at 20:40." Press **Record shift change**.
5. Press **Diagnosis**. B-01, B-02, S-1 and S-2 are "No fault found". B-03 and S-3 are a pair, so both are Unsure, and the page asks "B-03 or S-3?" It suggests B-03 in S-1 and B-01 in S-3, and **Add to the plan** asks for those runs.

To try it without waiting, use **Practice**, where the page first opens. That's a made-up warehouse with hidden faults and a clock that waits for you. Add the two suggested swaps on Diagnosis, and press "Follow the plan" twice to see both questions settled.

There are five screens:

- **Board** has the cards and the chores. To hand over one battery, drag its card, press its arrows, or press Do beside a chore. Press a name to see the runs behind its verdict.
- **Plan** shows each scanner's batteries and swaps, and each charger slot's turns.
- **Diagnosis** has the open questions, a heat map of batteries against scanners, and each part's extra drain. Press a scanner's name to record its repair.
- **History** lists every run, to search, download, or delete if it was misread.
- **Setup** has the shifts, chargers, equipment, work areas and backups.

## The rules that always hold

What's proved holds for every input, and what's only tested has been tried on examples and made-up warehouses. The proofs are about calls that finish, so they don't rule out a panic. They don't cover what the page draws, or that it hands the rules the right warehouse and time. Page tests read back its lists, figures and charts.

### A battery is in one place at a time

It's **proved** that:
- A battery that isn't retired is listed once, in exactly one column, and a scanner never holds two.
- The plan never needs a battery in two scanners, in two slots, or in a scanner and a slot at once. It never uses one that's in Suspect or retired.

The compiler checks that no screen moves a battery except by the form or the sheet, or to retire or restore it. It also checks that every save first looks for another tab's change.

It's **only tested** that the plan never gives a scanner two jobs at once, and that a tab which has missed another's change saves nothing, not even an Undo, and says so.

### A handover or a shift change is recorded whole or not at all

It's **proved** that one that's refused changes nothing. Otherwise each battery is where it was sent, with its own reading, and one that's displaced goes to Waiting. Each that leaves a scanner adds one run, for that scanner. No other battery changes, but for a loan that the sheet ends.

It's **only tested** that they pass on what was typed, and that they behave as [The handover form](#the-handover-form) and [The shift change](#the-shift-change) say.

### Charging never exceeds the slots

It's **proved** that this holds of every warehouse, whatever changes it, and that a battery at the desk is refused a charger only when they're all full. The plan's timetable has just the warehouse's slots, and no two turns overlap in one. A plan that has no gap or swap without top-ups gets none.

Saved text and backups are **checked as they're read**, and are refused if they overfill the chargers or put two batteries in a scanner.

It's **only tested** that the timetable starts with the batteries that are on the chargers now, that the slots go in the right order, and that top-ups are planned just where they help.

### Any assignment that's predicted to fall short includes a planned swap

It's **proved** that:
- If an assignment's first battery runs low before the end, a second takes over by then, and each minute has a battery that the forecast says will last. Every running loan is in the plan, as an assignment or a gap.
- Each time of running low is the forecast's, for the [cautious drain](#how-it-learns) of that battery in that scanner and area, with any allowance, rounded down by under five minutes. A battery that's out is timed from its last reading.
- A battery is sent with the charge that was last read, or that the forecast leaves it after a scanner, plus no more than its own turn on a charger could have added by then.
- Suggested swaps leave no running loan without power any sooner. Nothing is proved of what they cost a job that hasn't started.
- A handover or a shift change is refused for just the reasons under [What's refused](#whats-refused). So the plan covers every new loan that either records.
- Any other scanner that they leave to run low sooner, with no spare, is listed for the page to name, with the form's one exception in that section.

A filled sheet is **checked on every call** before it's offered, and it's proved that recording it unchanged in that minute then succeeds. It's only tested that filling always gets that far.

The drains themselves are **only tested**, and so is the arithmetic that turns them into minutes and charges. It's also only tested that each working scanner's shifts are in the plan, that the planner finds an assignment when it should, and that a swap becomes a chore. Of the form, it's only tested that its preview is given the right plans, agrees with what's recorded and only warns of the right scanners, and that the shorter loans which it offers are accepted. Of the sheet, it's only tested that a lent battery keeps its slot, if there's room, on the board without the loans.

The rule doesn't cover Practice's "Follow the plan", which records its loans unchecked, or Undo and backups, which replace the whole warehouse.

### A battery and a scanner that have only been used together are never blamed separately

It's **proved,** for any history and whatever the statistics make of it, that:
- A pair gets one verdict, and neither half is blamed. They have the same extra drain and allowance, and one can take the other's place in any prediction without changing it. The plan and the suggested swaps go by those predictions.
- A battery or an area that has only been with one scanner is never blamed until another has been with that scanner between the same two repairs.

It's **only tested** that each half is predicted to show the pair's drain, that real faults are found, and that a suggested swap settles a question. It's also only tested that a few batteries which share a hungry scanner over several repairs aren't blamed.

### A battery or a scanner whose latest run was fast is never planned as if it hadn't been

It's **proved,** for any history, that the part is planned with at least the allowance under [Fast runs](#fast-runs), on top of its cautious drain. The plan's times go by that, and the compiler checks that the planner reads no other drain.

Working out how many times as fast a run was is **only tested**. It's also only tested that the allowance is no larger than it should be, ends when it should and shows on the page, and that one fast run has no more effect on verdicts and other equipment than that section says.

### A scanner is never called Hungry for runs from before its latest repair

It's **proved** that:
- Recording a repair marks all of that scanner's runs so far as from before it, notes the time, and changes nothing else. It's refused just when there's a battery in the scanner, and then changes nothing.
- A scanner can't be Hungry until it has had two runs that count since. Its page is given every recent run since, and no earlier one.
- Until it has had a run since, it's Untested and is planned like a new one, with just the two exceptions under [Repairs](#repairs).

It's **only tested** that the right runs are taken to be [recent](#old-runs), that the scanner is Hungry again just if the repair didn't work, and that a repair changes no other part's verdict, drain or allowance. It's also only tested that repairs last through a deletion, Undo, a reload and a backup, that older saves open, and that the heat map and the date are right.

### A sound battery is never made to answer for a repaired scanner's old drain

This is **proved** only for a battery that had the scanner to itself and has had no other, by the rule on pairs. The rest is **only tested**: an idle battery keeps its verdict and its drain, however long ago the scanner was repaired or retired, and old runs hide no new fault and get nothing blamed when the work changes. [Old runs](#old-runs) has the limits.

### A backup never replaces a warehouse that has been set up, unless you've agreed

It's **proved** that a backup is opened only after the page has checked that no warehouse is set up, or has taken a yes from its question. That check is **only tested**, as are the question's figures and download. It's also only tested that nothing but "Replace it" gives the yes, and that a yes doesn't cover what another tab has saved since.

## Finer rules and limits

### What's refused

The handover form and the shift change's sheet refuse the same two kinds of thing, and the sheet is judged by the board that all of it would leave.

**They refuse what can't be so.** That's a missing reading, a gain in charge in a scanner, too many batteries on the chargers, a loan whose end has passed, or an unknown scanner or area. The sheet also refuses a battery or a scanner that's unknown, not free or used twice.

**They refuse a new loan that would leave a picker without power,** going by the plan with the new readings in.

- If the loan itself would fall short with no spare, they offer a shorter one.
- If it would take the spare of a scanner that's out, so that this runs low sooner, they offer to end that scanner's loan when its battery runs low. A spare isn't lost if another battery would do as well, such as the one that comes out.
- On the form, the spare only counts as taken if it would also be lost at the drains that were expected before, with the charges as they were read. So a battery that reads low can't stay in by taking another's spare. That goes for any swap, planned or not, and for a battery that's read and left in.
- On the sheet, it counts as taken if the scanner would last longer on the same sheet without its loans. There each lent battery stays where it is, or waits if its slot has been refilled.

Anything else only reports what has happened, and is never refused for what it shows. So a scanner can still lose its spare, if that's moved to Suspect, taken off its charger or read lower, or if new readings show faster drains. A warning then names it, which needs no press and changes no loan. The sheet names every scanner that's still out and short. The form leaves out one that was already short with no spare, even if it will now run low sooner.

There's no warning if the spare is retired, the settings or the history change, or a chore is left undone. The plan then shows a gap, and the card says when to call the battery back.

### The handover form

- Its offer to end another loan is saved at once, as a step that can be undone.
- You may move half of a pair to Suspect, and are told that the history doesn't single it out.
- The time used is filled in as the whole time that a battery was out, and you may enter more or less. If it's overdue by a night or a whole shift, that stops at the end of its loan. But if one that was due at night is read before the first shift starts, the whole night may be filled in. Left so, its run has too low a drain, and plans come out more cautious.
- A loan counts from when it's recorded. So one that's put out the night before gets a swap at dawn, and its hours have to be corrected when it comes back.

### The shift change

**Coming back** lists every battery that's out, and ticks those that are due within 30 minutes. Each ticked one needs its charge and its time used, as on the form.

**Going out** names any fast runs. It's filled from the plan with those readings in, for the shift that will be under way in 30 minutes. If there's none, it has no scanners.

- A loan that would be refused is shortened to when it runs low, or to when it would take a spare. It's left out if that leaves none of the shift, or if its battery is still in a scanner.
- A row can have any battery that isn't retired or still out. Picking one fills in its charge, and changing that doesn't change the run that it has just come back from.
- The other batteries go where the plan puts them once the loans are out, so a freed slot is refilled. One that you take off its row stays where it is, or waits if it has just come back.
- If a spare is taken, the rows with that battery are marked, though giving up another loan may do as well. The offer to end the other scanner's loan only adds to the sheet, and can be taken back.
- Entries are kept until a reading or a tick changes, even if another shift has come due meanwhile.
- Nothing is saved until the sheet is recorded, which is one step to Undo. Enter doesn't record it from a field.
- Closing or reloading asks first, once you've typed, ticked or picked anything. If another tab saves, the sheet says so and records nothing, and its readings have to be typed again.

### The plan

- The planner is greedy, and may show a gap that a cleverer plan would have closed. It plans afresh after each handover, so when batteries are scarce the form may want a shorter loan than the chore did, and a chore may need another scanner's loan ended.
- A scanner whose shift can't be covered gets no battery, even if one would last most of it. You can make a shorter loan by hand.
- It passes over an Untested battery while it has enough others, so a new one may have to be lent by hand.
- A battery that's planned to last under 45 minutes is only sent out to finish a shift. To clear so large an allowance, lend it by hand.
- It takes an overdue battery to be back already, so it may count on one that's still in a scanner.
- A battery that's to go out twice is expected back with its likeliest charge, and not its worst. It's read again before it goes.
- A battery in Ready is always charged if it's under 80%. A fuller one is topped up only where that closes a gap or saves a swap, and leaves no running loan shorter. It gets a slot after those that are waiting. With over about 30 scanners, a few top-ups may be needless.
- Every day is a working day, and nobody is at the chargers between them.
- Shifts go by the old time until the clocks change, so that Sunday's 06:00 start shows as 07:00 or 05:00 until then.

### Suggested swaps

- A suggested swap's battery is charged first and held back for it. If that would cut any running loan short, all of those swaps wait. One that needs a battery in Suspect waits too, and one that needs something retired is dropped.
- Adding one may cost a scanner that isn't out yet its battery. Only the Board and the Plan show that gap.
- One isn't planned unless its battery would last two hours, so that for a pair that goes flat in about two never is. The Board still says that it's on the plan, and Diagnosis gives the wrong reason for waiting. Lend it by hand.
- A part with an allowance is the last choice as a partner. The figures for a pair's two swaps can differ a little, since their partners do.

### How it learns

A run's drain is taken to be the usual drain, times a factor each for its battery, scanner and area. The page searches for the sets of faults that would explain the runs. Plans go by the **cautious drain**, which is the worst of those explanations, to within a percent, with room for a busy day.

- A run counts if it lasted 30 minutes and used 5%. Only the recent ones do, up to 12 for each battery, except as [Old runs](#old-runs) says.
- A part is blamed only if every plausible explanation that's found needs it, it has had two runs, and it would add 15% or more with any one run left out.
- If one half of a pair could be at fault, each is planned for as if the whole drain were its own, and so is an area that has never been apart from them. A battery that has had just one scanner is no longer half of a pair once others have been in that, and can be blamed if they did well.
- A run that's far from what the others say of its parts is learned from as if it were only about a quarter out, or more if the work is uneven. Runs that agree are learned from in full, so a battery that starts to die every shift is Worn after about six. Until an area has had fifty runs, its first two are taken as they are, and so is the first of a new battery in a new scanner.
- It takes the batteries to be of one model, draining and charging at a steady rate. With no runs, it guesses that a full one just lasts eight hours.
- One good run can clear a scanner, repaired or not. If it then goes bad while it keeps one battery, that battery may be called Worn.
- If a warehouse's only area is marked Cold, "Is it at fault?" stays open, and the heat map takes too low a drain as usual.

### Old runs

Time is told in **rounds**, in which the batteries that do most of the work have a run each. A run is **recent** for 15 rounds, whether or not its own battery is still in use. A part that's in use goes by its recent runs alone.

A part that has had fewer than three runs in eight rounds is **idle**, and keeps what its last runs showed. Each of those is judged against the runs around it at the time, and doesn't count for equipment that's still in use, unless the two were in doubt together. So a Worn battery stays Worn in Suspect, an unused scanner stays Hungry, and both are planned for today's work. An open question stays open, and can still be settled. Once a part is back, its old runs weigh no more than one new one, and they're dropped after three.

- A change takes about six rounds to be found, and twelve to be learned in full. Until then, a sound battery may be blamed for a scanner that has only just gone bad, even if that has been repaired.
- If the work gets heavier within a few rounds of new batteries arriving, they may be Worn until the old ones' runs have aged.
- If the only batteries in use are all worn alike, that looks like heavier work. One battery alone makes no round, so its runs age no other's.
- A battery that had a scanner to itself for about a dozen runs may be Unsure for a while after that's repaired. One that was only just Worn may become Unsure when it's idle.
- Only the latest 5,000 runs are kept, and what earlier ones showed is lost.

### Fast runs

A run is fast if it drained at least a fifth more than the page now expects of its battery, scanner and area. That's the likeliest drain, with the run itself learned from and no allowance added. An old run goes by the drains of its own time. If it's the only run of just one of the two, that one is taken to be ordinary. A run of 5 to 29 minutes that used 20% or more can be fast, though it isn't learned from. Any other that doesn't count is passed over.

While a battery's or a scanner's latest run is fast, it's planned to drain that many times as fast, wherever it goes. Where both apply, the larger counts. A scanner's allowance stops at three times, which may be too little, and so does a pair's. The form shows it for the run and for any loan that it bears on, as do the estimated charges, the battery's card and the scanner's row on the Plan. It moves nothing to Suspect.

- The first death can't be foreseen, and a misreading costs swaps until it's deleted or followed by an ordinary run.
- A young history partly excuses a fast run. A new area's first run is put down to the area, and the allowance can be too small if a part has had only a run or two.
- Once an area has had fifty runs, one more there adds at most a tenth to the planned drain of other batteries in other scanners, unless it tips one of them over a line, as an ordinary run can too. A latest run that was all but fast may become so. Or a part with hardly any runs may come into doubt, which added up to 14% in about one made-up fleet in 2,000.
- After ordinary runs, one fast run gets nothing blamed, unless a thin history was already pointing at a part. That was so for about one made-up warehouse in 3,000 with under forty runs.

### Repairs

"Record a repair" is on the page of any scanner that isn't retired. That page opens only from Diagnosis, which lists none until a run counts. A repair is one step to Undo, and nothing else takes it back. In Practice, the hidden fault stays.

The scanner starts afresh, so its verdict, its page and its row of the heat map go by its runs since. Which those are goes by the order in which they were recorded, and not by the clock. The earlier ones are put down to the scanner as it was, which other parts' pages call "S-2 (before repair)". They count for their batteries and areas just as they did. The scanner as it was soon counts as idle, so its drain stays its own however long a battery that was in it sits unused. A suggested swap that was only there to test the scanner comes off the plan.

The repair may not have worked, so there are two exceptions:

- **A repair doesn't split a pair.** The two keep their one verdict, their one forecast and their suggested swaps until they've been apart, and ordinary runs together clear both. Once another battery has been in the scanner, that's judged by its runs since. The first battery keeps its verdict, and if that's Unsure, the question becomes "B-09 or S-6 (before repair)?" A scanner that has only kept to an area does become Untested, and the area keeps its verdict. Neither is blamed until they've been apart.
- **A repair ends no allowance,** the scanner's or the battery's. Each keeps it until it has had an ordinary run.

### Saving

- Your warehouse is kept only in this browser, and a browser that's killed may lose its last minute of saves.
- The Undo that brings a warehouse back after a backup is lost on a reload or a visit to Practice, so the question offers a download. Its figures include retired equipment.
- Saved text that can't be read counts as no warehouse. It can be downloaded as it is, until the next save.
- A tab that still has the page from before there were repairs drops them if it saves.

## The code

The page has no server, and is written in Stet. Stet's pages are experimental, and this one has been tried only in Chromium.

    stet test           # checks the code and runs its tests
    stet prove          # proves its claims
    stet release        # writes the site to site/dist
    stet build && slow/large_boards.mjs    # times the largest boards in Chromium

In site/src/, desk.stet has the state, views/ has the screens, and practice/ has the made-up warehouse. readme.tests follows "A first shift", and the tests' shared helpers are in rules/fixtures.tests and views/page.tests. rules/ has the rules, as plain functions, and their claims, with the longer proofs in rules/proofs/:

- **What's saved** is in warehouse.stet. parts.stet says which parts a run counts for, on each side of a repair.
- **Learning** is put together in diagnosis.stet. hindsight.stet gathers the runs that count, as clues, and judges the old ones. measuring.stet turns those into measurements, and fit.stet finds what would explain them. From that fit, model.stet predicts drains and opinion.stet points at parts. verdicts.stet has the last word, going by ties.stet, which says what has never been apart. precautions.stet has the allowances.
- **Planning** starts at `schedule` in planner.stet. That weighs the suggested swaps, which trials.stet picks, and top_ups.stet weighs the top-ups. promises.stet says what a plan is held to, and rehearsal.tests acts plans out a minute at a time, with sums of its own.
- **A handover** is applied by handover.stet, previewed by preview.stet, and judged and recorded by recording.stet.
- **A shift change** is filled in by filling.stet, applied by sheet.stet, and judged and recorded by review.stet.

It uses Stet's look, icons, sortable, data_table, undo, uploads, dialog, tabs, toasts and tooltips. The backup's question is an AlertDialog and not `confirm`, which has no room for a download. It leaves out data_table for the heat map, which is a picture whose rows and columns have to stay put, and for Setup, whose lists are forms. The shift change's lists are data tables, but not its grid, which draws only the rows in view and edits one cell at a time. It leaves out combobox, since a plain select does well for scanners and batteries, whose names can be typed, and menus and shortcuts, since every move goes through the form or the sheet.
