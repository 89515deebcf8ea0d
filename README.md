# The Last Cold Radiator

A heating fitter's troubleshooter, in a web page with no server. It tells air, sludge and stuck valves from poor balance, advises one lockshield turn at a time, and ends with a card of settings for the whole house.

Choose **Try the practice house** to work through a simulated house in a few minutes, or **Start a real job** and list the radiators. Then say how each radiator feels and what its two pipes read, do the one thing that the page asks, and read them again. The job is saved in the browser as you go.

    stet run --watch    # serves it at http://127.0.0.1:8080
    stet test           # runs the tests, which need Node 22.15 or later, and Chromium
    stet prove          # proves the claims
    stet release        # writes the site to site/dist, for any folder of a static host

It's written in Stet, whose pages are experimental. **The advice has been tried only on simulated houses.** It's for two-pipe systems with the boiler on the lowest floor, and takes the rooms to be at 18 °C.

## Where the brief left a choice

- **"One path always stays open"** is taken both ways: some lockshield is always open, and the last one that's fully open is never closed.
- **A fault is "dealt with"** when the fitter has mended it, or has looked and found nothing. Sludge may also be left for another day. What's left goes on the card. Correcting a mistyped reading in the same round replaces what it suggested.
- **An "adjustment"** is a turn, a repair, or "Read again". Looking into a fault and changing nothing isn't one. Readings don't expire with time, and the ten minutes' wait after an adjustment is advice that isn't enforced.
- **"A little"** is at most half of what's open.
- **"Balanced"** means that every radiator has warm water coming in, the drops from flow to return are within 5 °C of each other, and the return pipes are within 10 °C. If the model finds no useful turn before then, or the fitter stops early, the card says so.

## Sludge

**There are two signs.** A radiator that's cold at the bottom, with its flow pipe at 30 °C or more, is suspected of sludge if either shows:

1. Its return pipe is at 30 °C or more, and keeps two thirds of the flow pipe's heat above the room.
2. Its return pipe is no more than 5.0 °C cooler than that of some radiator that's hot all over in the same round. The step names the first such radiator, and gives both returns.

**Where neither shows, the readings can't tell sludge from a shortage of water,** so balancing goes on. If a card is written while that radiator is cold at the bottom, and "Still to do" has no fault for it, the card says that it may be either.

**Sludge that's left** stays under "Still to do" on every later card, and isn't asked about again, until that radiator is read as hot all over. It never passes over air or a stuck valve there, and dealing with one of those doesn't lose it.

- Correcting the reading that suggested it, in the same round, takes it back, unless the new reading suggests it too. Correcting a later reading doesn't.
- "The reading that suggested it" is taken to be that radiator's own. Correcting the hot radiator that it was compared with ends a suspicion, but doesn't take back sludge that has already been left.
- If a reading of hot all over is corrected in the same round, the sludge is back on the card.
- A job that an earlier version saved gets its left sludge from its log. Where an unfinished round leaves a doubt, the sludge stays on the card.

## What's proved

These hold for every house and every order of events. They're about what the page has been told, since it can't see the valves.

- **Settings are whole quarter turns within each valve's travel.** The type in valve.stet can hold nothing else. A turn moves one valve, to just the setting that was given.
- **One path always stays open.** A job has an open lockshield from start to end. No turn shuts a valve, and if one is fully open before a turn, one is after it.
- **Faults come before balancing.** A cold top is suspected of air. A radiator that's cold all over is suspected too, if its lockshield is open and the heating is on. Either is passed over only once the fitter has looked there for air or a stuck valve, and leaving sludge never counts as that. No turn is advised or accepted while anything is suspected. Mending one radiator, or reading them all again, never loses the suspicion on another.
- **A reading raises sludge just when one of the two signs shows,** unless that sludge has already been left.
- **Sludge that was left is on every card** until that radiator is read as hot all over, or the reading that suggested it is corrected in the same round.
- **No card is silent about a radiator that's cold at the bottom** in this round. "Still to do" has a fault for it, or says that it may have one.
- **Readings from before an adjustment are never current.** Each adjustment wipes them all, and one that was begun before it is refused. There's no advice to turn a valve, and no card, until every radiator has been read since.
- **An advised turn is gentle.** It closes at most half of what's open, and never on the radiator with the coldest return pipe. The job always accepts it.
- **The card** has every radiator, with its present setting and this round's reading, and says "balanced" only as defined above.

The claims are in fault.stet, job.stet, job_v1.stet, advice.stet, overview.stet and card.stet, in site/src.

## What's only tested

- **That the advice helps.** model.stet turns each drop into a flow, fits the resistance of the shared pipes by least squares, and planner.stet searches that model for better settings. In 60 made-up houses, the advice always ends, never leaves the coldest return pipe colder, and balances at least 40. The rest end more even than they began. Those houses have pipes and valves that the model doesn't know, but they share its equations for flow and heat, which are checked against sums done by hand.
- **Which fault it is,** beyond the above. The signs of sludge and the other thresholds are rules of thumb.
- **That a card speaks of sludge only where it should,** as when a hot reading has taken it off. Drawn jobs, with corrections, repairs, turns and reloads, are compared with a plain notebook.
- **Opening a job that an earlier version saved.** Its rooms are proved to keep their valves, readings and faults. Finding left sludge in its log is only tested.
- **All that's on the screen:** the forms, the picture, the shares and forecasts, the chart, the card's wording, saving, two tabs at once, and phones. Page tests read the figures back, and compare them with ones worked out by hand.

## Stet's parts

The page uses the starter's look, data_table, sortable, dialog, toasts and icons. These were left out:

- **undo,** since undoing a turn would bring old readings back, and wouldn't turn the valve back. A slip is entered as another turn.
- **zoomable,** since the house is laid out to keep its text readable, and scrolls sideways if it's wide.
- **tabs and menus,** since each screen has one step, and few enough other actions to show them all.
- **combobox,** since the lists are short, and a phone's own picker suits them.
- **tooltips,** since a fitter's phone has no pointer to hover with.
