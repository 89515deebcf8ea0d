# The Last Cold Radiator

This is a troubleshooter for a heating fitter, in a web page with no server. When one room never gets warm, its radiator may have air, sludge or a stuck valve, or the radiators nearer the boiler may be taking most of the water. The page rules out the faults first. It then says which valve to turn and by how much, until the water is shared fairly, and ends with a card of settings to leave with the house.

It's for two-pipe systems with the boiler on the lowest floor, running at 45 °C or more, and it takes the rooms to be at 18 °C. **Its advice has been tried only on simulated houses.**

## The words it uses

- A **lockshield** is the valve under a plain cap at one end of a radiator, which a fitter sets once to share out the water. Its **travel** is the number of turns from shut to fully open, and its **setting** is how far open it is now. A **turn** is any change to a setting.
- Water comes into a radiator by the **flow pipe**, and leaves by the **return pipe**. The **drop** is how much it cools between them, and a wide drop means slow water.
- A **reading** is how one radiator feels to the hand, with the temperatures of its two pipes.
- An **adjustment** is a turn, a repair, or a press of "Read again". It may change the flow everywhere.
- A **round** is the readings that are taken between one adjustment and the next. A full round has one for every radiator.
- A **pass** is several turns that are made together, with one wait and one round after them all.
- A radiator's **share** is the water that it's estimated to get, where 100% is fair for its size.

## Run it

The page is written in Stet, whose pages are experimental. You need `stet` and Node 22.15 or later.

    stet run --watch    # serves it at http://127.0.0.1:8080
    stet test           # runs the tests, which need Chromium
    stet test --scripts # also taps the built page on a slowed phone, which needs Python 3
    stet prove          # proves the claims
    stet release        # writes the site to site/dist, for any folder of a static host

**Try the practice house** takes you through a simulated house in a few minutes, and doesn't disturb a real job.

## Do a real job

In a real house you need a pipe thermometer and a key for the lockshields. Turn every thermostatic head right up, and run the heating for twenty minutes. The job is saved in the browser as you go. You can follow this one at a desk, without waiting.

1. Choose **Start a real job**, and give the address as `4 Mill Lane`.
2. Under "Ground floor", choose **Add a radiator**, name it `Hall`, and choose **Save radiator**. Add `Bedroom` under "First floor" in the same way. Leave each as it starts: medium, with 3 turns of travel, and fully open. Then choose **Start the readings**.
3. Enter Hall as "Hot all over", with its flow pipe at `70` and its return pipe at `66`, and choose **Save reading**. Enter Bedroom as "Cold at the top", at `68` and `50`.
4. The page says "Bedroom: bleed the radiator". Choose **I let the air out**. It now asks you to give the pipes ten minutes, and to read both radiators again.
5. Enter Hall as "Hot all over" at `70` and `66`, and Bedroom as "Lukewarm all over" at `68` and `46`.
6. The page says "Hall: close the lockshield by 1½ turns". Choose **I've turned it**.
7. Enter Hall as "Hot all over" at `70` and `60`, and Bedroom as "Hot all over" at `69` and `57`.

The page now shows the card, which you can print. **Copy as text** gives this, with the date of your last reading:

    4 Mill Lane · Mar 1, 2027
    The house is balanced. The temperature drops differ by up to 2.0 °C.

    Hall: 1½ turns open (drop 10.0 °C)
    Bedroom: fully open (drop 12.0 °C)

    Repairs
    Bedroom: bled.

    To restore a setting, shut the lockshield clockwise, and then open it by the turns shown.

site/src/readme.tests follows these same steps.

## What's proved

Stet proves that the job keeps its safety rules, for every house and every order of events. In short, no valve is set beyond its travel, the water always has a way round, a suspected fault comes before any balancing, and a reading from before an adjustment never counts as current. It also proves what the advice may ask for, and that the card lists every fault that was left. In [the rules](#the-rules) below, each one that's proved ends with *(Proved.)* All the others are only tested.

The proofs have these limits.

- They're about what the page has been told, since it can't see the valves. They cover calls that return, and nothing proves that the page never panics.
- They end at the values that the views are given and send back, and don't cover what the screen says or what a tap enters. The claims about asking for a yes rest on Stet's experimental model of a page.
- They don't cover the browser's storage.

## What's only tested

- **That the advice helps,** or that a turn or a pass is offered at all. A simulated fitter follows it in hundreds of made-up houses, and [the trials](#the-trials) give the results.
- **That the signs find the real faults.** They're rules of thumb, and a radiator that's only short of water is often suspected of sludge.
- **Sludge and passes over a whole job.** Random jobs, with corrections, repairs, skips, marks, reloads and tabs that are out of date, are compared with a plain notebook of sludge and a plain list of turns.
- **Everything on the screen.** That covers the forms, turning typed text into degrees, what each button enters, the wording, the picture, the shares and forecasts, the chart, and what the practice house reads. Page tests read the figures back, and compare them with ones worked out by hand.
- **Saving, other tabs and phones.** The tests open old jobs, kill the browser, and let a tab sleep. The scripts in test/ try double taps and early taps in a slowed Chromium, but no real phone has been tried.

## The rules

### The list of radiators

- A job needs at least two radiators, and one open lockshield. *(Proved.)*
- Each radiator has a name of its own, of up to 40 letters. They're kept in the order that the pipes reach them, from the ground floor up.
- A change to the list is refused if a job is under way, or if the list has changed since it was shown. *(Proved.)*
- Ending a job keeps its radiators on the list, with their settings as they stand. *(Proved.)*

### Readings

- A reading of "Hot all over" isn't entered with a flow pipe under 30 °C, or a return pipe under 18 °C. *(Proved.)*
- When the form refuses a reading, it says why, and keeps what was typed.
- A second reading of a radiator in the same round corrects the first, and replaces what that suggested.
- Each adjustment wipes all of the readings, and a reading that was begun before it is refused. Only an adjustment starts the ten minutes' wait. *(Proved.)*
- Turning up a thermostatic head counts as a repair. Looking into a fault and changing nothing isn't an adjustment.
- After an adjustment there's no new advice to turn a valve, no share and no card, until every radiator has been read again. A pass that's under way goes on with the turns that were planned. *(Proved.)*
- Earlier rounds' readings make no difference to new advice, apart from the faults that they raised, and the chart never marks them as current. *(Proved.)*
- The clock never refuses a reading. Readings don't expire with time, and the wait is advice that isn't enforced.

### Faults

- No turn is advised or accepted while any fault is suspected. Mending one radiator never loses the suspicion on another, and "Read again" loses none. *(Proved.)*
- A fault is dealt with when the fitter has mended it, or has looked and found nothing. Sludge may also be left for another day.
- In the signs below, a return pipe *keeps its heat* if it's at 30 °C or more, and has at least two thirds of the flow pipe's heat above the room.

#### Air and stuck valves

- The sign of air is a cold top, or a radiator that's cold all over while its return pipe keeps its heat. The sign of a stuck valve is a flow pipe under 30 °C, however the radiator feels, or a radiator that's cold all over with no sign of air. For a stuck valve, the lockshield has to be open, and some flow pipe in this round has to be at 30 °C or more. Each fault is suspected just when a reading shows its sign, unless the fitter has looked for that very fault there. *(Proved.)*
- If both signs show, as in a cold top with a cold flow pipe, air comes first. Looking for one never hides the other, so the valve is next if only water came out. *(Proved.)*
- If an adjustment has wiped that reading by then, the valve waits for the next reading.
- No turn is advised and no card is written while an open radiator has its flow pipe under 30 °C, until its valve has been looked at. *(Proved.)*
- A look that found nothing passes over that one fault in that radiator, until a reading there no longer shows its sign. So if only water came out, air isn't asked about again while the top stays cold, even after a flush. *(Proved.)*

#### Sludge

- A radiator that's cold at the bottom, with its flow pipe at 30 °C or more, can show two signs of sludge. The first is that its return pipe keeps its heat. The second is that its return pipe is no more than 5.0 °C cooler than that of some radiator that's hot all over in the same round. Sludge is suspected just when either shows, unless that sludge has already been left. *(Proved.)*
- For the second sign, the step names the first such hot radiator, and gives both returns. Where that sign shows alone, the step says that the radiator may only be short of water, and to leave it if in doubt.
- Where neither shows, the readings can't tell sludge from a shortage of water, so balancing goes on.
- Sludge that was left stands until it's entered as flushed, that radiator is read as hot all over, or the reading that suggested it is corrected in the same round to one with no sign. Correcting a later reading doesn't take it back. *(Proved.)*
- The reading that suggested it is that radiator's own. Correcting the hot radiator that it was compared with ends a suspicion, but doesn't take back sludge that has already been left.
- If a reading of hot all over is corrected in the same round, the sludge that it cleared stands again.
- Sludge that was left never hides air or a stuck valve there, and dealing with one of those doesn't lose it. *(Proved.)*
- It can be entered as flushed at any time. That's a repair like any other, and ends no other fault. If a sign shows there again, sludge is suspected afresh. *(Proved.)*

### Turns

- A setting is a whole number of quarter turns within the valve's travel. Only a turn moves a valve, and it moves one, to just the setting that was given. *(Proved.)*
- One path always stays open. No turn shuts a lockshield, so a job has an open one from start to end, and no turn closes the last one that's fully open. *(Proved.)*
- A radiator is *blocked* while its valve has been looked at and found free, so that the card would say that it gets next to no water. It's also blocked while its lockshield is open and this round has its flow pipe under 30 °C. *(Proved.)*
- A turn wipes the readings, but doesn't change which radiators are blocked. So one that was blocked still is, until the first reading of the next round. One that was read with its lockshield shut isn't blocked by that reading, even once it has been opened. *(Proved.)*
- A radiator is a *clear path* for the pump if its lockshield is fully open and it isn't blocked. While any radiator is blocked, a lockshield may be closed only if another is left as a clear path. Any valve can still be opened. *(Proved.)*
- A turn is accepted just when it keeps those rules, starts from the valve's present setting, and no fault is waiting. Every radiator must also have been read with the heating on, unless the turn follows straight on from another. So a slip can be put right by more turns, until the first reading of the next round. *(Proved.)*
- These rules hold for the fitter's own turns too, and the form for those says why one is refused.

### The advice

- A house is *balanced* if no lockshield is shut, every radiator has warm water coming in, the drops are within 5 °C of each other, and the return pipes are within 10 °C. Once the open radiators are balanced, the only turn that's advised is to open a lockshield that's shut. *(Proved.)*
- An advised turn is gentle, and the job always accepts it. It closes at most half of what's open, and never closes the open radiator with the coldest return pipe. *(Proved.)*
- The advice may open a valve by any amount. It opens one fully if it's shut, if its radiator gets no water, or so that another can be closed.
- It neither gives up nor closes a valve while a radiator that's cold all over, or whose flow pipe is under 30 °C, has a lockshield that could be opened further and isn't seized. *(Proved.)*
- The readings can't always tell a starved radiator from a restricted one. So the advice closes no lockshield to under a quarter of its travel if the model expects that radiator's drop to be over 40% of the gap between its flow pipe and the room. Down to a quarter, a wide drop is no reason to stop.
- It doesn't ask for the very same turn once that has been made twice.

### Passes

Single turns, and the advice for them, are the same with passes or without.

- "Plan a pass" is offered beside an advised turn, if two or more lockshields are worth turning. One is worth turning if its turn helps the model's balance and its best setting would change its drop by about 2 °C or more, or if it's opened so that another can be closed.
- A pass is planned only from a full round with no fault waiting. There's none while a lockshield that's shut, or whose radiator gets no water, could be opened further and isn't seized. It starts with just the turns that were planned. *(Proved.)*
- A plan has two or more turns, and no lockshield twice. Openings come before closings, each in the order of the list. Every turn is as gentle as an advised one, closes no radiator that gets no water, and keeps the rules for turns after those before it. This is checked on every plan, and one that fails isn't offered. *(Proved.)*
- The plan lists each turn, and forecasts every radiator's share after them all. It needn't have the single turn that's advised.
- Each turn is entered as it's made, so the first wipes the readings, and the wait counts from the last. If none is made, the readings stand. *(Proved.)*
- Once started, a pass only loses turns, and none is added, changed or offered twice. After a skip or a mark of seized, each later turn is either kept or listed as dropped. Whatever is skipped, the turn that the pass offers keeps the rules for turns, and is accepted just when the pass is still as it was shown. *(Proved.)*
- A skip drops only the turns that the rules would then refuse, and keeps the rest in order. The page names each dropped turn and says why, until the next entry, even if the pass is then over.
- The heading counts the turns that were made and those still to come. So skipping the first of three leads to "Pass: turn 1 of 2".
- Any entry that's taken ends the pass for good, apart from its own turns, skips and marks of seized. A tab that still shows it can't bring it back, though a new pass may have the same turns. *(Proved.)*
- Ending the job ends the pass too. Picking a room or opening a form enters nothing, and the fitter can go back to the pass.

### Seized lockshields

- "It won't turn" marks a lockshield as seized, at its present setting. It's on every step that asks for one to be turned: a single turn, a turn in a pass, and a flush, for which the lockshield has to be shut. In a pass, it's otherwise a skip. The page goes on with the other valves, or gives the card if none is worth turning.
- A mark moves no valve, starts no wait, and loses no reading or suspicion. Only "It won't turn" sets one, and only a turn of that lockshield clears it, under the same rules as any other turn. A new job has none. *(Proved.)*
- No advised turn, plan or pass has a lockshield that's marked. *(Proved.)*
- The advice counts on it staying where it is. Its radiator is still read in every round, and can be a clear path like any other.
- The step for sludge says how to flush its radiator without turning it, and the message for a refused turn doesn't ask for it to be turned.
- If it's seized shut, the rest are balanced among themselves, and once they are, the card says "No further turn is likely to help". The hints about the coolest radiator and the pump go by the rest too. The shares, the chart and the spread of the drops still cover the whole house.

### The card

- It has every radiator, with its present setting, its setting when the job began, and this round's reading. It has a line for each repair, and no others. *(Proved.)*
- Each reading is shown as a drop. The copied text leaves out the setting when the job began.
- Its title says that the house is balanced just when that's so. *(Proved.)*
- Otherwise it says that no further turn is likely to help, if the model finds none, or that balancing isn't finished, if the fitter has stopped early.
- "Still to do" has each look that found nothing and all sludge that was left, for as long as those stand, and no other fault. The line for sludge offers a flush of its own radiator, and no other line does. *(Proved.)*
- That line says "suspected of sludge", and its button, "I've flushed it", is on the screen only. Where no air came out, the card suggests silt unless the flow pipe is under 30 °C.
- It's never silent about a radiator that's cold at the bottom in this round. If it has no fault for it, it says that it may be short of water or have sludge. *(Proved.)*
- It has a line for each lockshield that's marked as seized, with its setting, and for no other. *(Proved.)*
- It says to open the lockshields further, if the house is cool, just when no radiator is a clear path. *(Proved.)*
- That changes neither its title nor the advice. Where a lockshield is seized, that line and the one on restoring a setting make an exception for it.
- If no turn will help a house that's still uneven, the card names the open radiator with the coolest return pipe. If balancing has ended and every drop is over 20 °C, its last thing to do is to try a higher pump speed.
- It never calls a hot radiator the coolest while an open one is cold all over. *(Proved.)*

### Taps and other tabs

- A tap counts only for a step that was already on the screen when the finger came down, however slow the phone. The second tap of a double tap on a button or a link does nothing. If a step takes over 0.2 s to follow a tap, nothing counts in its first half second either, since the fitter may have tapped again.
- The page asks for a yes before it ends a job, removes a radiator, clears a list or starts the practice over. *(Proved.)*
- The question before a removal names the radiator, and a no changes nothing.
- Each entry is taken as it was given, whenever the rules allow it. Otherwise it's refused with nothing changed, with one exception. In a real job, a refused turn or repair still wipes the readings, since the fitter has already made it, and that ends any pass. *(Proved.)*
- A pass's buttons count only for the pass as it was on the screen, and are refused if another tab has moved it on. That goes for "Start the pass" too, even if the other tab's pass has ended. A mark of seized is refused if that lockshield's setting has changed, or a pass has been started or moved on, and the readings then stand. *(Proved.)*
- A real job takes nothing that was meant for an earlier one. Even a turn or a repair leaves its readings alone, since this may be another house. Nor can the practice house's "Read them all" fill it. *(Proved.)*

### Saved jobs

- A real job is kept in the storage area that outlasts a crash, and the practice house isn't. If a save fails, the page says so and carries on.
- A saved job is checked every time that it's opened. Its settings have to be within their travel, and its pipes from 0 to 100 °C with the flow no cooler than the return. It needs two radiators and an open lockshield, and its log and history have to fit its rooms. Each turn that its pass has to come must be one that it would take, and not of a seized lockshield. A job that fails is set aside, and the page says so.
- It still opens if it has a reading that the form would refuse, or has no clear path. The rules hold for its turns from then on.
- A job that an earlier version saved opens too, and moves to the area that outlasts a crash. After its first save, the earlier version can no longer open it.
- The first version's rooms keep their valves, readings and faults. *(Proved.)*
- Such a job gets its left sludge from its log. Where an unfinished round leaves a doubt, the sludge stays on the card.
- An earlier version's pass with no turn made yet ends as it's opened if a valve is now suspected, since faults come first.

## Limits

- With a boiler under 45 °C, as with a heat pump, a radiator that works may be said to get next to no water.
- With a weak pump and a radiator that's really restricted, the others may be closed to a quarter of their travel for little gain. With a very slow pump, a house can end less even than it began.
- A radiator that's stone cold with a free valve may get no turn to help it. One that's cold all over is given next to no share of the water, even if its pipes are hot.
- A mistyped reading is taken as true, unless the form finds it impossible.
- The list of radiators can't be corrected without ending the job, which loses its repairs, marks and left sludge.
- A mark of seized that was made by mistake takes a turn away and a turn back to clear.
- A lockshield that's seized nearly shut counts as open. The rest may be closed a long way for little gain, and the house can end less even.
- If a pass ends at the card with a turn dropped, the warning about that turn is printed with the card.
- After a failed save, a reload goes back to the last save that worked, which can lose a turn or a mark. Two tabs that save within milliseconds can lose a save too. A turn that's lost in either way brings back the readings from before it.

## The trials

The page turns each drop into a flow, fits the resistance of the shared pipes by least squares, and searches that model for better settings. The made-up houses have pipes and valves that the model doesn't know, but they share its equations for flow and heat, which are checked against sums done by hand. The *rough* ones have three floors, faults, shut lockshields, a boiler at 45 to 80 °C, and a thermometer that's up to 1 °C out.

| Houses | Most turns a radiator | How they end |
|-|-|-|
| 60 plain | 3 | At least 40 are balanced, and the rest are more even. The coldest return pipe is never colder. |
| The same, with one radiator blocked | 3 | If any valve was closed, a clear path is left. |
| The same, found with just one valve fully open | 4 | The drops' spread is at most 3 °C wider than if all had been open, or than a balanced house's. |
| 200 rough | 5 | A careful hand balances 167 and a hasty one 168, and the rest are no less even. The coldest return pipe is at most 1 °C colder. |
| The same, with every pass taken | 5 | A careful hand balances 170, and the rest are no less even. That pipe can be 2 °C colder, where a pass closes a valve too far. |
| 200 where one lockshield in four won't turn | 3 | The open radiators are no less even, and their coldest return pipe no colder. They're balanced in 36 of the 137 houses where single turns come upon a seized valve, and in 43 of 143 with passes. |

With just one lockshield seized shut, the rest end balanced in 161 of 200 houses, against 162 if that radiator isn't there at all. With the pump slowed in four ways, each of 100 plain houses gets a turn unless it's balanced. Where closing stops is tested on one house with a restricted radiator.

**Passes take about a quarter of the waits,** for a few more turns. These are the totals for 200 houses of ten radiators, with every pass taken that's offered. Those that aren't balanced end no less even. "Balanced" goes by the readings, so a thermometer that's out lets some houses through by luck.

| The thermometer | The fitter takes | Waits | Turns | Houses balanced |
|-|-|-|-|-|
| Exact, to the half degree | Single turns | 3,585 | 3,585 | 91 |
| | Passes | 867 | 3,879 | 100 |
| Up to 1 °C out | Single turns | 3,975 | 3,975 | 107 |
| | Passes | 1,114 | 4,595 | 113 |

**The signs find air and stuck valves, but lead to needless flushes.** In the rough houses, no air or stuck valve is left when balancing begins, nobody is sent to bleed a radiator with no air in it, and every fault that remains has its radiator on the card. The table counts the radiators that had no sludge but were felt as cold at the bottom, and how many of them were sent to be flushed. The two hands are made up, so only a trial in real houses can say which is nearer the truth.

| The fitter | Boiler at 60 to 80 °C | Boiler at 45 to 55 °C |
|-|-|-|
| Careful, who calls the cases in between lukewarm | 1 of 32 | 8 of 22 |
| Hasty, who calls each one hot or cold at the bottom | 56 of 90 | 57 of 66 |

## The code

It's all in site/src, with each claim beside the code that it's about, and the tests in the .tests files.

| For | Read |
|-|-|
| A job, and every change to it | job.stet and room.stet |
| What's blocked, what's a clear path, and which turns are allowed | paths.stet |
| The signs of the faults | fault.stet, which is proved against signs.stet |
| The next step, and a pass | advice.stet, which checks what planner.stet proposes from model.stet, and pass.stet |
| The card | card.stet for what's on it, and card_words.stet for its words |
| What the fitter enters, and what's saved | draft.stet, visit.stet, house.stet and desk.stet |
| What earlier versions saved | old_versions.stet |
| The screens | app.stet and views/, with taps.stet for early and double taps |
| What the tests share | helpers.tests, page_helpers.tests, and the simulated fitter in fitter.tests |

The page uses the starter's look, and Stet's data_table, sortable, dialog, toasts and icons. These parts were left out:

- **undo,** since undoing a turn would bring old readings back, and wouldn't turn the valve back. A slip is entered as another turn.
- **zoomable,** since the house is laid out to keep its text readable, and scrolls sideways if it's wide.
- **tabs and menus,** since each screen has one step, and few enough other actions to show them all.
- **combobox,** since the lists are short, and a phone's own picker suits them.
- **tooltips,** since a fitter's phone has no pointer to hover with.
