# Scanner Battery Rotation Board

A board for the supervisor who hands out a warehouse's scanner batteries. Record the charge at each handover, and it learns which batteries are worn, which scanners are hungry and which rooms are cold enough to matter. It plans this shift and the next, shares out the chargers, and suggests the swap that would settle a diagnosis that it isn't sure of.

It's a web page with no server, written in Stet. Stet's pages are experimental, and this one has been tried only in Chromium.

    stet run --watch    # serves it at http://127.0.0.1:8080, and needs Node 22.15 or later
    stet test           # checks the code and runs its tests
    stet prove          # proves its claims
    stet release        # writes the site to site/dist
    stet build && slow/large_boards.mjs    # times the largest boards in Chromium

## Using it

It opens on **Practice**, a made-up warehouse with hidden faults and a clock that waits for you. Go to Diagnosis, add the two suggested swaps to the plan, and press "Follow the plan" twice to see both questions settled. **My warehouse** is your own, on the real clock. It's kept in this browser, and Setup saves a backup or opens one.

- **Board.** Drag a card, press its arrows, or press Do beside a chore. Each opens the handover form. "Shift change" does a whole shift's handovers on one sheet. Press a name to see the runs behind its verdict.
- **Plan.** Each scanner's batteries and swaps, and each charger slot's turns.
- **Diagnosis.** The open questions, a heat map of batteries against scanners, and each part's extra drain. Press a scanner's name to record its repair.
- **History.** Every run, to search, download, or delete if it was misread.
- **Setup.** Shifts, chargers, equipment and work areas.

## The rules that it keeps

### A battery is in one place at a time
- **Proved of the board:** a battery that isn't retired is listed once, in exactly one column, and a scanner never holds two.
- **Proved of a handover:** the battery goes where it was sent, and any that it displaces goes to Waiting, each with its own reading. Each that leaves a scanner adds its run to the history. No other battery changes, and a handover that's refused changes nothing.
- **Proved of the plan:** it never needs a battery in two scanners, in two slots, or in a scanner and a slot at once. It never uses one that's in Suspect or retired. It takes an overdue battery to be back already, so it may count on one that's still in a scanner.
- **Only tested:** that the form passes on what was typed, and that the plan never gives a scanner two jobs at once. That a tab which has missed another's change saves nothing, not even an Undo, and says so. The compiler checks that every save of a warehouse goes through the function which looks for that.

### Charging never exceeds the slots
- **Proved:** this holds of every warehouse, whatever changes it. A battery at the desk is refused a charger only when they're all full. The plan's timetable has just the warehouse's slots, and no two turns overlap in one.
- **Checked at run time:** saved text or a backup that overfills the chargers, or puts two batteries in a scanner, isn't read.
- **Proved of top-ups:** a plan that has no gap or swap without them gets none.
- **Only tested:** that the timetable starts with the batteries that are on the chargers now, and who gets a slot first. That a top-up is planned when it would help, and that each one does.

### Any assignment that's predicted to fall short includes a planned swap
- **Proved of the plan:** if an assignment's first battery runs low before the end, a second takes over by then, and each minute has a battery that the forecast says will last. A job that can't be covered isn't an assignment, but a gap. Every loan that's still running is in the plan, as one or the other.
- **Proved of its times:** each time of running low is the forecast's, for the cautious drain of that battery in that scanner and area, with any allowance for a fast run, rounded down by under five minutes. A battery that's out is timed from its last reading.
- **Proved of its charges:** a battery is sent with the charge that was last read, or that the forecast leaves it after a scanner, plus no more than its own turn in the timetable could have added by then.
- **Proved of a new loan on the form:** it's recorded only if the plan, with the new readings in, has power for it to its end, and it takes no other scanner's spare. A scanner that would only be left short by what those readings show doesn't hold it up. "Where the brief is silent" has the details.
- **Proved of the form's refusals:** apart from that, it refuses a handover only for full chargers, a missing reading, a gain in charge, a time that has passed, or an unknown scanner or area. The compiler checks that no screen moves a battery except by the form or a shift change's sheet, or to retire or restore it.
- **Proved of the suggested swaps:** with them on the plan, no running loan is left without power any sooner than it would be without them. Nothing is proved of what they cost a job that hasn't started.
- **Proved of the form's warnings:** given the plans from before and after a handover, they name every other scanner that had power to its end, or a spare, and would now run low sooner with none. That they're given the right plans is only tested.
- **Where that stops:** the practice warehouse's "Follow the plan" records its loans without checking them. Undo and backups replace the whole warehouse. And a loan can still lose its spare later, as "Where the brief is silent" says.
- **Only tested:** the drains themselves, and the arithmetic that turns them into minutes and charges. That each working scanner's shifts are in the plan, that the planner finds an assignment when it should, and that a swap becomes a chore. That the form's preview agrees with what's recorded, which scanners it only warns of, and that the shorter loans which it offers are accepted.

### A shift change is recorded whole or not at all
- **Proved of a sheet:** one that's refused changes nothing. Otherwise each battery is where the sheet sent it, with its own charge, and no other changes but for a loan that the sheet ends. Each that came back adds one run, for the scanner that it came out of. The rules on places and slots hold as they do of every warehouse.
- **Proved of its loans:** the plan for the board that it leaves sees every one through. No scanner that's still out runs low sooner, with no spare, because of them. Any that's short anyway is listed for the page to name.
- **Proved of its refusals:** apart from that, a sheet is refused only for a gain in charge, too many on the chargers, a loan's end that has passed, or a battery, scanner or area that's unknown, not free or used twice. So one that makes no loans is never refused for what its readings show.
- **Checked on every call:** the page only offers a filled sheet once it has passed that same judgment, and it's proved that recording it unchanged in that minute then succeeds. That filling always gets there is only tested, on random warehouses.
- **Only tested:** that the filled loans and places are the plan's, that the sheet passes on what was typed and keeps it, and which rows it marks. That on the board without its loans, a lent battery keeps its slot if there's room. That the sheet is one step to Undo, saves nothing before, asks before closing, and records nothing once another tab has saved.

### A battery and a scanner that have only been used together are never blamed separately
- **Proved,** for any history, however often the scanner is repaired and whatever the statistics make of it: such a pair gets one verdict, and neither is blamed. They're given the same factor and the same allowance for a fast run, and one can take the other's place in any prediction without changing it. The plan and the suggested swaps go by those predictions. Two swaps' figures can still differ a little, since their partners do.
- **Proved across repairs:** a battery or an area that has only been with one scanner is never blamed until another has been with that scanner between the same two repairs. What the scanner does after a later one can't clear it of the old drain.
- **Only tested,** on made-up histories: that each half is predicted to show the pair's drain, that real faults are found, and that a suggested swap settles a question. That a few batteries which share a hungry scanner over several repairs aren't blamed either.

### A battery or a scanner whose latest run was fast is never planned as if it hadn't been
- **Proved,** for any history: if that run drained twice as fast as expected, say, the part is planned at no less than twice its cautious drain, wherever it goes. For a scanner or half of a pair, that holds only up to three times. A repair makes no difference to that. The plan's times go by that drain, and the compiler checks that the planner reads no other.
- **Only tested:** working out how many times as fast a run was. That the allowance is no larger than it should be, and ends when it should. That the estimated charges, the form, the cards and the Plan's rows show it. That one fast run gets nothing blamed, and adds at most a tenth to other equipment's drain, with the exceptions under "Sudden failures".

### A scanner is never called Hungry for runs from before its latest repair
- **Proved of recording one:** all of that scanner's runs so far become runs from before a repair, and the time is noted. Nothing else changes, so no battery moves, and the history keeps every run with its readings and names. It's refused just when there's a battery in the scanner, and then changes nothing.
- **Proved of the diagnosis,** for any history: a scanner can't be Hungry until it has had two runs that count since its latest repair, and its page is given no earlier ones. Until it has had any run since, it's Untested, and is planned just like a scanner that has never been used. The two rules above come first: half of a pair keeps the pair's verdict and forecast, and a fast run keeps its allowance.
- **Only tested:** that after those two, it's Hungry if the repair didn't work, and not if it did. That recording a repair changes no other part's verdict, factor or planned drain, and no allowance. That repairs last through a deletion, Undo, a reload and a backup, and that older saves open. The heat map and the date.

### A sound battery is never made to answer for a repaired scanner's old drain
- **Proved** only for a battery that had the scanner to itself, and has had no other: it's never Worn, as above.
- **Only tested,** on made-up histories: that an idle battery keeps its verdict and its drain, however long ago the scanner was repaired or retired. That runs from long ago hide no new fault, and get nothing blamed when the work changes. "Old runs" has the limits.

### A backup never replaces a warehouse that has been set up, unless you've agreed
- **Proved:** a backup is opened only after the page has checked that no warehouse is set up, or has taken a yes from its question. Saved text that can't be read counts as no warehouse.
- **Only tested:** that check itself, that only "Replace it" gives the yes, the question's figures and download, and that a yes doesn't cover what another tab has saved since.

### What no proof covers
The proofs are about calls that finish, so they don't rule out a panic. They don't cover what the page draws, or that it hands the rules the right warehouse and time. Page tests read back its lists, figures and charts. site/src/rules/rehearsal.tests acts out plans for random warehouses a minute at a time, with sums of its own.

## How it learns

A run's drain is taken to be the usual drain, times a factor each for its battery, scanner and area. The page searches for the sets of faults that would explain the runs, and blames a part only if every plausible explanation that it finds needs that part. Plans go by the worst of those explanations, to within a percent, with room for a busy day. If one half of a pair could be at fault, each is planned for as if the whole drain were its own. That goes for an area that has never been apart from them, too.

- Only the recent runs count, up to 12 for each battery, except as "Old runs" says. A run has to last 30 minutes and use 5%. The latest 5,000 are kept.
- A part is blamed only after two runs, and only if it would add 15% or more with any one run left out.
- A run that's far from what the others say of its setup is learned from as if it were only about a quarter out, or more if the work is uneven. Runs that agree are learned from in full, so a battery that starts to die every shift is Worn after about six. Until an area has had fifty runs, its first two are taken as they are, and so is the first of a new battery in a new scanner.
- It takes the batteries to be of one model, draining and charging at a steady rate. With no runs, it guesses that a full one just lasts eight hours.
- A battery that's to go out twice is expected back with its likeliest charge, and not its worst. It's read again before it goes.
- The planner is greedy. It may show a gap that a cleverer plan would have closed. It plans afresh after each handover, so when batteries are scarce the form may want a shorter loan than the chore did, and a chore may need another scanner's loan ended.

## Old runs

Time is told in **rounds**, in which the batteries that do most of the work have a run each. A run is **recent** for 15 rounds, whether or not its own battery is still in use. A battery, scanner or area that's in use goes by its recent runs alone.

One that has had fewer than three runs in eight rounds is **idle**, and keeps what its last runs showed. Each of those is judged against the runs around it at the time, and doesn't count for equipment that's still in use, unless the two were in doubt together. So a Worn battery stays Worn in Suspect, a spare scanner stays Hungry, and both are planned for today's work. A question that was open stays open, and can still be settled. Once a part is back, its old runs weigh no more than one new one, and they're dropped after three.

- A change takes about six rounds to be found, and twelve to be learned in full. Until then, a sound battery may be blamed for a scanner that has only just gone bad, even if that has been repaired.
- If the work gets heavier within a few rounds of new batteries arriving, it looks like a bad batch, and they may be Worn until the old ones' runs have aged.
- If the only batteries in use are all worn alike, that looks like heavier work. One battery alone makes no round, so its runs age no other's.
- A battery that had a scanner to itself for about a dozen runs may be Unsure for a while after that's repaired. One that was only just Worn may become Unsure when it's idle.
- It's all lost when the runs drop out of the latest 5,000.

## Sudden failures

A run is **fast** if it drained at least a fifth more than the page now expects of its battery, scanner and area. That's the likeliest drain, with the run itself learned from and no allowance added. An old run goes by the drains of its own time. If it's the only run of just one of the two, that one is taken to be ordinary. A run of 5 to 29 minutes that used 20% or more can be fast, though it isn't learned from. Any other that's too short or shallow to count is passed over.

While a battery's or a scanner's latest run is fast, it's planned to drain that many times as fast, wherever it goes. Where both apply, the larger counts. A scanner's allowance stops at three times, and so does that of a pair. The form says so for the run and for any loan that it bears on, as do the battery's card and the scanner's row on the Plan. It's a precaution, and moves nothing to Suspect. Such a part is the last choice as a partner for a suggested swap.

- **The first death can't be foreseen.**
- **A misreading costs swaps** until it's deleted in History or followed by an ordinary run. A battery that's planned to last under 45 minutes is only sent out to finish a shift, so to clear it, lend it by hand.
- A scanner's allowance may be too little, if it really drains more than three times as fast.
- A young history partly excuses a fast run. A new area's first run is put down to the area, and the allowance can be too small if a part has had only a run or two.
- Once an area has had fifty runs, one more there adds at most a tenth to the planned drain of other batteries in other scanners, unless it tips one of them over a line. A part with hardly any runs may come into doubt, which added up to 14% in about one made-up fleet in 2,000. Or a latest run that was all but fast may become so. An ordinary run can do either.
- After ordinary runs, one fast run gets nothing blamed, unless a thin history was already pointing at a part. That was so for about one made-up warehouse in 3,000 with under forty runs.

## Repairs

"Record a repair" is on the page of any scanner that isn't retired. It's refused while there's a battery in the scanner. It moves nothing, and is one step to Undo.

The scanner is then Untested, and is planned like a new one. If its latest run was fast, it keeps the allowance until it has had an ordinary one, since the repair may not have worked. Its verdict, its page and its row of the heat map go by its runs since. The earlier ones are put down to the scanner as it was, which other parts' pages call "S-2 (before repair)". So they count for their batteries and areas just as they did.

- Which side of a repair a run is on goes by the order in which they were recorded, and not by the clock.
- **A repair doesn't split a pair,** since it may not have worked. The two keep one verdict and one forecast until they've been apart, and ordinary runs together clear both. Once another battery has been in the scanner, that's judged by its runs since. The battery keeps its verdict, and if that's Unsure, the question becomes "B-09 or S-6 (before repair)?"
- A scanner that has never left an area does become Untested, and the area keeps its verdict. Neither is blamed until they've been apart.
- The scanner as it was soon counts as idle, so its drain stays its own however long a battery that was in it sits unused.
- A suggested swap that was only there to test the scanner comes off the plan, unless that's half of a pair.
- A repair doesn't end the battery's allowance either. One that a scanner flattened in minutes has to be lent by hand to clear it.
- A scanner's page opens only from Diagnosis, which lists none until a run counts. Until then, no repair can be recorded.
- In Practice, the hidden fault stays.
- Only Undo takes a repair back. A tab that still has the page from before there were repairs drops them if it saves.

## Changing the shift

**Coming back** lists every battery that's out, and ticks those that are due within 30 minutes. Each ticked one needs its charge and its time used, and can't have gained charge. As on the form, the time may be longer than the loan was on the board.

**Going out** is filled from the plan with those readings in, for the shift that will be under way in 30 minutes. If there's none, it has no scanners. Fast runs are named here, since they take the whole history to work out.

- A loan that would be refused is shortened to when it runs low, or to when it would take the spare of a scanner that's still out. It's left out if that leaves none of the shift, or if its battery is still in a scanner.
- A row can have any battery that isn't retired or still out. Picking one fills in its charge. Changing that charge doesn't change the run that the battery has just come back from.
- The other batteries' places are those that the plan gives them once the sheet's loans are out, so a slot that's freed is refilled. One that you take off its row stays where it is, or waits if it has just come back.
- Entries are kept until a reading or a tick changes, even if another shift has come due meanwhile. Enter doesn't record the sheet from a field.

**Recording** judges the board that the whole sheet would leave, and saves it as one step.

- It's refused for a battery that's chosen twice, too many on the chargers, a loan whose end has passed, or a loan that would fall short with no spare.
- It's also refused if a scanner that's still out would run low sooner, with no spare, than on the same sheet without its loans. There each lent battery stays where it is, or waits if its slot has been refilled. Any other that's still out and short is named in a warning, even if it was short before.
- The rows that are marked for that are those with the battery that would have been the spare. Giving up another loan may do as well.
- The offer to end that scanner's loan only adds to the sheet, and can be taken back.
- Closing or reloading asks first, once you've typed, ticked or picked anything. If another tab saves, the sheet says so, and its readings have to be typed again.

## Choices and limits

- A scanner whose shift can't be covered gets no battery and shows as a gap, even if one would last most of it. A shorter loan can be made by hand.
- A battery in Ready is always charged if it's under 80%. A fuller one is topped up only where that closes a gap or saves a swap, and leaves no running loan shorter. It gets a slot after those that are waiting. On a board with over about 30 scanners, a few top-ups may be more than the plan needs.
- A loan counts from when it's recorded. So one that's put out the night before gets a swap at dawn, and its hours have to be corrected when it comes back.
- Shifts go by the old time until the clocks change, so that Sunday's 06:00 start shows as 07:00 or 05:00 until then.
- If a battery that was due at night is read before the first shift starts, the whole night may be filled in as time used. Left so, its run has too low a drain, and plans come out more cautious.
- Adding a suggested swap may cost a scanner that isn't out yet its battery. Only the Board and the Plan show that gap.
- A suggested swap isn't planned unless its battery would last two hours, so that for a pair that goes flat in about two never is. The Board still says that it's on the plan, and Diagnosis gives the wrong reason for waiting. Lend it by hand.
- The plan passes over an Untested battery while it has enough others, so a new one may have to be lent by hand.
- Setup gives no warning when you retire a scanner's only spare. The card of the battery that's out shows it.
- If a warehouse's only area is marked Cold, "Is it at fault?" stays open, and the heat map takes too low a drain as usual.
- A browser that's killed may lose its last minute of saves.
- One good run can clear a scanner, repaired or not. If it then goes bad while it keeps one battery, that battery may be called Worn.
- The Undo that brings a warehouse back after a backup is lost on a reload or a visit to Practice, so the question offers a download. Its figures include retired equipment.
- Saved text that can't be read can be downloaded as it is, until the next save. The page doesn't count it as a warehouse that has been set up.

## Where the brief is silent

- "Only ever used together" is read as going both ways. A battery that has had just one scanner can be blamed once other batteries have done well in that scanner.
- A battery that needs a charger and has none is **Waiting**, under Charging, and takes no slot.
- A loan that's made by hand is an assignment too. The form refuses one that would fall short with no spare, and offers a shorter one. It also refuses one that would take the spare of a scanner that's out, and offers to end that scanner's loan when its battery runs low. That's saved at once, as a step that can be undone.
- What a battery reads is a report of what has happened. It enters the history, the plan goes by it at once, and the loan's own shortfall is judged by it. But another scanner only holds up a loan if it would also have lost its spare to that loan at the drains that were expected before. Any other that's left short is named in a warning, which needs no press and changes no loan. That goes for a swap, planned or not, and for a battery that's read and left in.
- That second look uses the old drains with the charges as they were read. So a battery that reads low, and could only stay in by taking another scanner's spare, is refused. A spare isn't lost if another battery would do as well, such as the one that comes out. A scanner that was already short with no spare isn't warned of again, even if it will now run low sooner. Its card has the new time.
- A battery that's already out can still lose its spare in other ways, which report what has happened and so aren't refused. The spare may be moved to Suspect, taken off its charger or read lower, and the form warns of those. Or it may be retired, the settings or the history may change, or a chore may be left undone. The page then shows a gap, and says when to call the battery back.
- A supervisor may move half of a pair to Suspect, and is told that the history doesn't single it out.
- A suggested swap's battery is charged first and held back for it. If that would cut any running loan short, all of those swaps wait. One that needs a battery in Suspect waits too, and one that needs something retired is dropped.
- The time used is filled in as the whole time that a battery was out. If it's overdue by a night or a whole shift, that stops at the end of its loan.
- The plan has nobody at the chargers between working days, and every day is a working day.

## The code

site/src/rules/ has the rules, as plain functions, and their claims. There, promises.stet says what a plan is held to, and proofs/ has the lemmas for the planner, the handover and the sheet. parts.stet says which parts a run counts for, on each side of a repair. hindsight.stet gathers the runs that count, and judges the old ones. A shift change is in sheet.stet, which applies one, review.stet, which judges it, and filling.stet. site/src/desk.stet has the state, site/src/views/ has the screens, and site/src/practice/ has the made-up warehouse.

It uses Stet's look, icons, sortable, data_table, undo, uploads, dialog, tabs, toasts and tooltips. The backup's question is an AlertDialog and not `confirm`, which has no room for a download. It leaves out data_table for the heat map, which is a picture whose rows and columns have to stay put, and for Setup, whose lists are forms. The shift change's lists are data tables, but not its grid, which draws only the rows in view and edits one cell at a time. It leaves out combobox, since a plain select does well for scanners and batteries, whose names can be typed, and menus and shortcuts, since every move goes through the form or the sheet.
