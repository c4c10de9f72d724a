# Scanner Battery Rotation Board

A board for the supervisor who hands out a warehouse's scanner batteries. Record the charge at each handover, and it learns which batteries are worn, which scanners are hungry and which rooms are cold enough to matter. It plans this shift and the next, shares out the chargers, and suggests the swap that would settle a diagnosis that it isn't sure of.

It's a web page with no server, written in Stet. Stet's pages are experimental, and this one has been tried only in Chromium.

    stet run --watch    # serves it at http://127.0.0.1:8080, and needs Node 22.15 or later
    stet test           # checks the code and runs its tests
    stet prove          # proves its claims
    stet release        # writes the site to site/dist

## Using it

It opens on **Practice**, a made-up warehouse with hidden faults and a clock that waits for you. Go to Diagnosis, add the two suggested swaps to the plan, and press "Follow the plan" twice to see both questions settled. **My warehouse** is your own, on the real clock. It's kept in this browser, and Setup saves a backup.

- **Board.** Drag a card, press its arrows, or press Do beside a chore. Each opens the handover form. Press a name to see the runs behind its verdict.
- **Plan.** Each scanner's batteries and swaps, and each charger slot's turns.
- **Diagnosis.** The open questions, a heat map of batteries against scanners, and each part's extra drain.
- **History.** Every run, to search, download, or delete if it was misread.
- **Setup.** Shifts, chargers, equipment and work areas.

## The rules that it keeps

**A battery is in one place at a time.** It's proved that a battery that isn't retired is listed once, in exactly one column, that a scanner never holds two, and that a move changes no other battery. That a plan never needs a battery in two scanners at once is checked on every call. That it never needs one in a scanner and a charger at once is only tested.

**Charging never exceeds the slots.** This is proved of every warehouse, whatever changes it, and saved text or a backup that breaks it isn't read. It's also proved that a battery at the desk is refused a charger only when they're all full, and that the charger timetable has as many slots as it's given, with no two turns overlapping in one.

**Any assignment that's predicted to fall short includes a planned swap.** It's proved that if an assignment's first battery is predicted to run low before the end, a second takes over by then, and that each minute of an assignment has a battery that's predicted to last. A scanner that can't be covered gets no assignment, and is shown in red as a gap. The predictions themselves, and that the planner finds an assignment when it should, are only tested. So is the form's refusal to lend a battery that would fall short with no spare, where it offers a shorter loan.

**A battery and a scanner that have only been used together are never blamed separately.** It's proved, for any history and whatever the statistics make of it, that such a pair gets one verdict and that neither is blamed. That real faults are found, and that a suggested swap settles a question, are only tested, on made-up histories.

No proof covers what the page draws. Page tests read back its lists, figures and charts.

## How it learns

A run's drain is taken to be the usual drain, times a factor each for its battery, scanner and area. The page searches for the sets of faults that would explain the runs, and blames a part only if every plausible explanation that it finds needs that part. Plans go by the worst of those explanations, with room for a busy day.

- Only each battery's latest 12 runs count, and a run has to last 30 minutes and use 5%. The latest 5,000 are kept.
- A part is blamed only after two runs, and only if it adds 15% or more.
- It takes the batteries to be of one model, draining and charging at a steady rate. With no runs, it guesses that a full one just lasts eight hours.
- The planner is greedy. It may show a gap that a cleverer plan would have closed.

## Where the brief is silent

- "Only ever used together" is read as going both ways. A battery that has had just one scanner can be blamed once other batteries have done well in that scanner.
- A battery that needs a charger and has none is **Waiting**, under Charging, and takes no slot.
- A battery that's already out can lose its spare, as when that's moved to Suspect. The page warns of this but records it, and then shows a gap and says when to call the battery back.
- A supervisor may move half of a pair to Suspect, and is told that the history doesn't single it out.
- The plan has nobody at the chargers between working days, and every day is a working day.

## The code

site/src/rules/ has the rules, as plain functions, and all of the claims. site/src/desk.stet has the state, site/src/views/ has the screens, and site/src/practice/ has the made-up warehouse.

It uses Stet's look, icons, sortable, data_table, undo, uploads, dialog, tabs, toasts and tooltips. It leaves out data_table for the heat map, which is a picture whose rows and columns have to stay put, and for Setup, whose lists are forms. It leaves out combobox, since a plain select does well for a few dozen scanners, and menus and shortcuts, since every move goes through one form.
