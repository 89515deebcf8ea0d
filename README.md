# The Last Cold Radiator

A heating fitter's troubleshooter, in a web page with no server. It tells air, sludge and stuck valves from poor balance, advises one lockshield turn at a time or a pass of several, and ends with a card of settings for the whole house.

Choose **Try the practice house** to work through a simulated house in a few minutes, or **Start a real job** and list the radiators. Then say how each radiator feels and what its two pipes read, do the one thing that the page asks, and read them again. The job is saved in the browser as you go.

    stet run --watch    # serves it at http://127.0.0.1:8080
    stet test           # runs the tests, which need Node 22.15 or later, and Chromium
    stet test --scripts # also taps the built page on a slowed phone, which needs Python 3
    stet prove          # proves the claims
    stet release        # writes the site to site/dist, for any folder of a static host

It's written in Stet, whose pages are experimental. **The advice has been tried only on simulated houses.** It's for two-pipe systems with the boiler on the lowest floor, running at 45 °C or more, and takes the rooms to be at 18 °C.

## Where the brief left a choice

- **"One path always stays open"** is taken both ways: some lockshield is always open, and the last one that's fully open is never closed. A blocked radiator is no path, as below.
- **A fault is "dealt with"** when the fitter has mended it, or has looked and found nothing. Sludge may also be left for another day. What's left goes on the card. Correcting a mistyped reading in the same round replaces what it suggested.
- **A look that found nothing** passes over that one fault in that radiator, and stays under "Still to do", until a reading there no longer shows its sign.
- **A cold top with a flow pipe under 30 °C** shows both air and a stuck valve. Air is asked about first, and the valve next if only water came out. If an adjustment has wiped that reading by then, the valve waits for the next one. The card doesn't suggest silt there.
- **"Hot all over" is refused** with a flow pipe under 30 °C or a return pipe under 18 °C. The form says why, and keeps what was typed. A saved job that has such a reading still opens.
- **A slip with a valve** can be put right by more turns straight after a turn, until the first reading of the next round.
- **An "adjustment"** is a turn, a repair, or "Read again". Turning up a thermostatic head is a repair. Looking into a fault and changing nothing isn't one.
- **The clock never refuses a reading,** as the owner has decided. Readings don't expire with time, and the ten minutes' wait after an adjustment is advice that isn't enforced.
- **A flush doesn't bring back the question of air,** as the owner has decided. If only water came out of a radiator, it isn't asked about again while its top stays cold.
- **A tap counts only for a step that was already on the screen** when the finger came down, however slow the phone. The second tap of a double tap on a button or a link does nothing. If a step takes over 0.2 s to follow a tap, nothing counts in its first half second either, since the fitter may have tapped again.
- **Removing a radiator asks first,** and names it. A no changes nothing.
- **"A little"** is at most half of what's open. The advice may also open a valve, by any amount. It opens one fully if it's shut, if its radiator gets no water, or so that another can be closed.
- **Where closing stops.** The readings can't always tell a starved radiator from a restricted one. So the advice closes no lockshield to under a quarter of its travel if the model expects that radiator's drop to be over 40% of the gap between its flow pipe and the room. Down to a quarter, a wide drop is no reason to stop.
- **"Balanced"** means that every radiator has warm water coming in, the drops from flow to return are within 5 °C of each other, and the return pipes are within 10 °C. If the model finds no useful turn before then, or the fitter stops early, the card says so.

## A pass

A pass is several turns for one wait and one round of readings. Single turns, and the advice for them, are the same with it or without.

**"Plan a pass" is offered** beside an advised turn, if two or more lockshields are worth turning. One is, if its turn helps the model's balance and its best setting would change its drop by about 2 °C or more, or if it's opened so that another can be closed. A pass isn't offered while a lockshield that's shut, or whose radiator gets no water, is still to be opened.

**The plan** lists each turn, and forecasts every radiator's share after them all. Openings come first and then closings, each in the order of the list, and no lockshield is in it twice. Each turn keeps the rules for an advised one, and those for an open path and for blocked radiators, given the turns before it. It closes no radiator that gets no water. It needn't have the single turn that's advised.

**Going round** is one valve at a time. Each turn is entered as it's made, so the first wipes the readings, and the wait counts from the last. If none is made, the readings stand.

- Skipping a turn drops any later one that the rules would then refuse. The page names it and says why, until the next entry, even if the pass is then over. A later skip doesn't bring it back.
- The heading counts the turns that were made and those still to come. So skipping the first of three leads to "Pass: turn 1 of 2".
- "It won't turn" marks that lockshield as seized, and is otherwise a skip.
- Anything else that's entered ends the pass for good, and so does ending the job. Picking a room or opening a form enters nothing, and the fitter can go back to the pass.
- A pass's buttons count only for the pass as it was on the screen, and are refused if another tab has moved it on. That goes for "Start the pass" too, even if the other tab's pass has ended. In a real job, a refused "I've turned it" wipes the readings as any refused turn does, and that ends the pass.

**It takes about a quarter of the waits,** for a few more turns. These are the totals for 200 made-up houses of ten radiators, with every pass taken that's offered.

| The thermometer | The fitter takes | Waits | Turns | Houses balanced |
|-|-|-|-|-|
| Exact, to the half degree | Single turns | 3,585 | 3,585 | 91 |
| | Passes | 867 | 3,879 | 100 |
| Up to 1 °C out | Single turns | 3,975 | 3,975 | 107 |
| | Passes | 1,114 | 4,595 | 113 |

"Balanced" goes by the readings, so a thermometer that's out passes some houses by luck.

## A seized lockshield

**"It won't turn" marks a lockshield as seized,** at its present setting. It's on every step that asks for one to be turned: a single turn, a turn in a pass, and a flush, for which the lockshield has to be shut. Nothing has moved, so it wipes no reading and starts no wait. The page goes on with the other valves, or gives the card if none is worth turning.

**A seized lockshield is in no later advice or plan,** and the advice counts on it staying where it is. Its radiator is still read in every round. If it's fully open and its radiator isn't blocked, it's a clear path like any other.

**If it's seized shut, the rest are balanced among themselves.** The coldest radiator, which is never closed, is then the coldest of the rest. Once they're balanced, the card says "No further turn is likely to help". Its hints about the coolest radiator and the pump go by the rest too, but the shares, the chart and the spread of the drops still cover the whole house.

**Every card has a line for it** under "Still to do", with its setting. **The mark lasts** until the fitter enters a turn of that lockshield, or the job ends.

- A mark ends no suspicion. The step for sludge stays, and says how to flush the radiator without turning its lockshield.
- A turn that clears a mark keeps the same rules as any other, so it can't close the last lockshield that's fully open.
- A mark from a tab that's out of date is refused if that lockshield's setting has changed, or a pass has been started or moved on. The readings stand.

## Blocked radiators

**A radiator is blocked** while "Still to do" would say that it gets next to no water, or while its lockshield is open and this round has its flow pipe under 30 °C.

**While any is blocked, a lockshield may be closed only if another, on a radiator that isn't blocked, is left fully open.** That goes for advised turns and the fitter's own, whose form says why one is refused. Any valve can still be opened, and the advice may open one fully so that another can be closed. If no useful turn is left, the card says so.

- A turn wipes the readings, but clears no blockage. So a radiator that was blocked before a turn still is straight after it, until the first reading of the next round.
- One that was read with its lockshield shut isn't blocked by that reading, even once it has been opened.
- A saved job opens whatever its valves are set to. The rule holds for its turns from then on.

**If no unblocked radiator has its lockshield fully open, every card says so** under "Still to do", before any line about the pump, and says to open the lockshields further if the house is cool. That changes neither its title nor the advice. Where a lockshield is seized, that line and the one on restoring a setting make an exception for it.

## Sludge

**There are two signs.** A radiator that's cold at the bottom, with its flow pipe at 30 °C or more, is suspected of sludge if either shows:

1. Its return pipe is at 30 °C or more, and keeps two thirds of the flow pipe's heat above the room.
2. Its return pipe is no more than 5.0 °C cooler than that of some radiator that's hot all over in the same round. The step names the first such radiator, and gives both returns.

**The second sign has a limit: it often shows in a radiator that's only short of water.** So where it shows alone, the step says that it may be either, and to leave it if in doubt. The table counts the radiators in 200 simulated houses that had no sludge but were felt as cold at the bottom, and how many of them were sent to be flushed. The two hands are made up, so only a trial in real houses can say which is nearer the truth.

| The fitter | Boiler at 60 to 80 °C | Boiler at 45 to 55 °C |
|-|-|-|
| Careful, who calls the cases in between lukewarm | 1 of 32 | 8 of 22 |
| Hasty, who calls each one hot or cold at the bottom | 56 of 90 | 57 of 66 |

**Where neither shows, the readings can't tell sludge from a shortage of water,** so balancing goes on. If a card is written while that radiator is cold at the bottom, and "Still to do" has no fault for it, the card says that it may be either.

**Sludge that's left** stays under "Still to do" on every later card, as "suspected of sludge", and isn't asked about again, until it's entered as flushed, or that radiator is read as hot all over. It never passes over air or a stuck valve there, and dealing with one of those doesn't lose it.

- On every card, its line has a button, "I've flushed it", on the screen only. That's a repair like any other: it wipes all readings, starts the wait, and is listed under "Repairs". It takes that radiator's sludge off "Still to do", and nothing else. If a sign shows there again, sludge is suspected afresh.
- Correcting the reading that suggested it, in the same round, takes it back, unless the new reading suggests it too. Correcting a later reading doesn't.
- "The reading that suggested it" is taken to be that radiator's own. Correcting the hot radiator that it was compared with ends a suspicion, but doesn't take back sludge that has already been left.
- If a reading of hot all over is corrected in the same round, the sludge is back on the card.
- A job that an earlier version saved gets its left sludge from its log. Where an unfinished round leaves a doubt, the sludge stays on the card.

The owner has decided to keep the two signs, the way that corrections are treated, and which hot radiator is named.

## Limits

- Under 45 °C, as with a heat pump, a radiator that works may be said to get next to no water.
- A radiator that's stone cold with a free valve may get no turn to help it. One that's cold all over is given next to no share of the water, even if its pipes are hot.
- With a weak pump and a radiator that's really restricted, the others may be closed to a quarter of their travel for little gain. With a very slow pump, a house can end less even than it began.
- A mistyped reading is taken as true, unless the form finds it impossible.
- The list of radiators can't be corrected without ending the job, which loses its repairs, marks and left sludge.
- Only a turn clears a mark of seized, so one that was made by mistake takes a turn away and a turn back. A failed save loses a mark at the next reload.
- A lockshield that's seized nearly shut counts as open. The rest may be closed a long way for little gain, and the house can end less even. One that's seized shut still counts in the shares and the spread.
- If a pass ends at the card with a turn dropped, the warning about that turn is printed with the card.

## What's proved

These hold for every house and every order of events. They're about the job as the page records it. What the screen says, and what a tap enters, are only tested.

The claims are in site/src, mostly in job.stet, visit.stet, house.stet, draft.stet, advice.stet, pass.stet and card.stet.

### Valves

- **Settings are whole quarter turns within each valve's travel.** Only a turn moves a valve, and it moves one, to just the setting that was given.
- **One path always stays open.** A job has an open lockshield from start to end. No turn shuts a valve, and if one is fully open before a turn, one is after it.
- **While a radiator is blocked, no turn closes a lockshield** unless another, on a radiator that isn't blocked, stays fully open. "Blocked" is just as defined above, and no turn changes which radiators are.
- **A turn is accepted just when it keeps those rules,** starts from the valve's present setting, and no fault is waiting. Every radiator must also have been read with the heating on, unless it follows straight on from another turn.
- **Marking a lockshield as seized moves no valve, and loses no reading or fault.** The wait stays as it was. Only "It won't turn" sets a mark, and only a turn of that lockshield clears it. A new job has none.

### Faults

- **Air or a stuck valve is suspected just when a reading shows its sign,** unless the fitter has looked for that very fault there. If both show, air comes first. Looking for one never hides the other, and leaving sludge hides neither.
  - Air shows as a cold top, or as a radiator that's cold all over while its return pipe is at 30 °C or more and keeps two thirds of the heat.
  - A stuck valve shows as a flow pipe under 30 °C, however the radiator feels, or as one that's cold all over with no sign of air. Its lockshield has to be open, and some flow pipe in this round at 30 °C or more.
- **No turn is advised and no card is written** while an open radiator has its flow pipe under 30 °C, until its valve has been looked at.
- **Sludge is suspected just when one of its two signs shows,** unless that sludge has already been left.
- **Faults come before balancing.** No turn is advised or accepted while anything is suspected. Mending one radiator never loses the suspicion on another, and "Read again" loses none.
- **Sludge that was left can be entered as flushed at any time.** Its line on the card offers that for its own radiator, and no other line does. The flush is an adjustment, and ends no other fault.

### Readings

- **Readings from before an adjustment are never current.** Each adjustment wipes them all, and a reading that was begun before it is refused. Only an adjustment starts the ten minutes' wait.
- **After an adjustment, there's no new advice to turn a valve** until every radiator has been read again, and no share of the water or card either. A pass that's under way goes on with the turns that were planned.
- **No typed reading is entered as hot all over** with a flow pipe under 30 °C or a return pipe under 18 °C. That other readings are taken is only tested.
- **Earlier rounds' readings make no difference to new advice,** apart from the faults that they raised. The chart never marks them as current.

### The advice

- **No advised turn, plan or pass has a lockshield that's marked as seized.** That the step for a flush and the message for a refused turn leave it alone is only tested.
- **The advice neither gives up nor closes a valve** while a radiator that's cold all over, or whose flow pipe is under 30 °C, has a lockshield that could be opened further and isn't seized.
- **An advised turn is gentle,** and the job always accepts it. It closes at most half of what's open, and never closes the open radiator with the coldest return pipe.
- **Once the open radiators are balanced,** the only turn that's advised is to open a lockshield that's shut.

### Passes

- **A pass is planned only from a full round of current readings,** with no fault waiting. There's none while a lockshield that's shut, or whose radiator gets no water, could be opened further and isn't seized. The pass starts with just the turns that were planned.
- **A plan has two or more turns,** and no lockshield twice. Openings come before closings, each in the order of the list. Every turn is as gentle as an advised one, and keeps the rules for an open path and for blocked radiators after those before it. That's checked on every plan, and one that fails isn't offered. That a pass is offered at all is only tested.
- **Once started, a pass only loses turns.** None is added, changed or offered twice. After a skip or a mark, each later turn is either kept or listed as dropped. That it drops no more than it has to, and keeps the order, is only tested.
- **Whatever is skipped, the turn that a pass offers keeps the rules** for an open path and for blocked radiators. The job accepts it just when the pass is still as it was shown, and it wipes the readings as any turn does.
- **Any entry that's taken ends the pass,** apart from its own turns, skips and marks. A tab that still shows it can't bring it back. A new pass may have the same turns.

### The card

- **It has every radiator,** with its present setting, its setting when the job began, and this round's reading, which is shown as a drop. The copied text leaves out the setting when the job began. It has a line for each repair, and no others.
- **It says "balanced" just when that's so** as defined above, and no lockshield is shut. Which of its other two titles it has is only tested.
- **"Still to do" has every fault that was left, and no other.** Air or a stuck valve that was looked for and not found stays while its sign lasts. Sludge stays until it's entered as flushed, that radiator is read as hot all over, or the reading that suggested it is corrected in the same round.
- **It never calls a hot radiator the coolest** while an open one is cold all over.
- **It has a line for each lockshield that's marked as seized, and for no other.** That the line gives the right name and setting is only tested.
- **It says to open the lockshields further just when no unblocked radiator has its own fully open.** That this comes before the line about the pump, and that the card excepts a seized lockshield, are only tested.
- **It's never silent about a radiator that's cold at the bottom** in this round. "Still to do" has a fault for it, or says that it may have one.

### Entries and jobs

- **Each entry is taken as it was given,** whenever the rules above allow it. Otherwise it's refused with nothing changed, with one exception. In a real job, a refused turn or repair still wipes the readings, since the fitter has already made it.
- **A real job takes nothing that was meant for an earlier one,** and can't be filled by the practice house's "Read them all". Ending it keeps its radiators, with their settings as they stand.
- **A change to the list of radiators is refused** if a job is under way, or if the list has changed since it was shown. What the change does to the list is only tested.
- **The page asks for a yes** before it ends a job, removes a radiator, clears a list or starts the practice over.

### Where the proofs stop

The owner has accepted these limits.

- They're about what the page has been told, since it can't see the valves. They cover calls that return, and nothing proves that the page never panics.
- They end at the values that the views are given and send back. That a form keeps one draft from the moment it opens, and that each button sends the right entry with the round, the pass or the list that's on the screen, is only tested. So are the words for each fault, repair and seized lockshield, turning typed text into degrees, and what the practice house reads. The claims about a yes rest on Stet's experimental model of a page.
- They don't cover the browser's storage. A real job is kept in the area that outlasts a crash, and the practice house isn't. If a save fails, the page says so and carries on, but a reload then goes back to the last one that worked. Two tabs that save within milliseconds can lose one. A turn that's lost in either way brings back the readings from before it.
- A turn or a repair that was meant for a job that has ended is refused, and leaves the next job's readings alone, since that may be another house.

### What's checked at run time

A saved job is checked as it's opened: its settings are within their travel, its pipes are from 0 to 100 °C with the flow no cooler than the return, it has two radiators and an open lockshield, its log and history fit its rooms, and it would take each turn that its pass has to come, none of which is of a seized lockshield. One that fails is set aside, and the page says so.

## What's only tested

- **That the advice helps,** or that it advises a turn at all. model.stet turns each drop into a flow, fits the resistance of the shared pipes by least squares, and planner.stet searches that model for better settings. The made-up houses have pipes and valves that the model doesn't know, but they share its equations for flow and heat, which are checked against sums done by hand.
  - In 60 plain houses, the advice ends within three turns a radiator, never leaves the coldest return pipe colder, and balances at least 40. The rest end more even than they began.
  - The same houses are also balanced from just one valve fully open, with the rest set at random. That takes at most four turns a radiator, and ends with a spread that's at most 3 °C wider than if they had all been open, or than a balanced house's.
  - With one radiator blocked in each of them, the advice ends within three turns a radiator.
  - With the pump slowed in four ways, each of 100 plain houses gets a turn unless it's balanced. Where closing stops is tested on one house with a restricted radiator.
  - 200 rough houses have three floors, faults, shut lockshields, a boiler at 45 to 80 °C, and a thermometer that's up to 1 °C out. The advice balances 167 with a careful hand and 168 with a hasty one, and leaves the rest no less even. It ends within five turns a radiator, and leaves the coldest return pipe at most 1 °C colder.
  - With every pass taken, a careful hand balances 170 of the rough houses, within the same bounds but one. The coldest return pipe can end up to 2 °C colder, where a pass closes a valve a little too far. The houses of ten radiators are in the table above, and those that aren't balanced end no less even.
  - In 200 houses where one lockshield in four won't turn, the advice ends within three turns a radiator, and leaves the open radiators no less even, and their coldest return pipe no colder. A seized valve often can't be made up for. Those radiators end balanced in 36 of the 137 houses where single turns come upon one, and in 43 of 143 with passes.
  - With just one lockshield seized shut, the rest end balanced in 161 of 200 houses, against 162 if that radiator isn't there at all. That the advice counts on a seized valve staying where it is has only tests.
- **That the signs find the real faults.** They're rules of thumb. In the rough houses, no air or stuck valve is left when balancing begins, nobody is sent to bleed a radiator with no air in it, and every fault that remains has its radiator under "Still to do". Needless flushes are counted in the table above.
- **Sludge over a whole job.** Drawn jobs, with corrections, repairs, flushes, turns and reloads, are also compared with a plain notebook.
- **A pass over a whole round.** Drawn passes, with skips, marks, reloads and presses from a tab that's out of date, are also compared with a plain list.
- **Opening a job that an earlier version saved.** The first version's rooms are proved to keep their valves, readings and faults. Later ones' are only tested, and so are finding left sludge in the log, and moving a job to the area that outlasts a crash. After its first save, an earlier version can no longer open it. A saved pass with no turn made yet ends as it's opened if a valve is now suspected, since faults come first.
- **The list of radiators:** that names differ, that they're put in the order of the pipes, and that the question before a removal names the radiator that goes.
- **Early taps and double taps.** The scripts in test/ try them in Chromium: double taps with a slowed processor, and taps that the page hears late on each kind of step. No real phone has been tried.
- **All that's on the screen:** the forms, the reason given for a turn, a refusal or a dropped turn, the plan, how sure the sludge step's words are, the picture, the shares and forecasts, the chart, the card's wording and copied text, saving, a browser that's killed, two tabs at once, a tab that has slept, and phones. Page tests read the figures back, and compare them with ones worked out by hand.

## Stet's parts

The page uses the starter's look, data_table, sortable, dialog, toasts and icons. These were left out:

- **undo,** since undoing a turn would bring old readings back, and wouldn't turn the valve back. A slip is entered as another turn.
- **zoomable,** since the house is laid out to keep its text readable, and scrolls sideways if it's wide.
- **tabs and menus,** since each screen has one step, and few enough other actions to show them all.
- **combobox,** since the lists are short, and a phone's own picker suits them.
- **tooltips,** since a fitter's phone has no pointer to hover with.
