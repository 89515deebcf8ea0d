# Reviews

## 2027-01-09, at 46604d5

I drove the built page in Chromium: seized lockshields in single turns, passes and flushes, two tabs, reloads, a failed save, printing, odd names and temperatures, up to 30 radiators, and double taps at six phone sizes. I also followed the advice in 2,000 more made-up houses with seized lockshields. I saw no panic, and no proved rule broken.

Below, radiators are medium and on the ground floor, with 3 turns of travel and fully open, unless it says otherwise.

### Bugs, worst first

The first two were seen on an emulated 390 × 664 touch screen, with the button three quarters of the way down, the taps 0.2 s apart, and Chromium's CPU throttling standing in for a slow phone. Neither showed at full speed on an idle desktop, and I had no real phone. Every radiator is hot all over at 70/66, but for the last, which is lukewarm all over at 68/46.

**1. On a slow phone, a double tap on "Save reading" enters a turn that was never made.**

- **Input:** a real job with Room 1 to Room 12, and the CPU slowed 6 times. Double tap "Save reading" on the last reading.
- **Right answer:** all twelve readings stand, and the step is "Room 11: close the lockshield by 1½ turns", as it is at full speed. The fitter hasn't turned anything.
- **What it did:** the second tap pressed "I've turned it". The page went to "Reading 1 of 12" with no warning. The round's readings no longer count, and the job has Room 11 at 1½ turns open while it's really fully open. Later advice and the card go by that setting.

**2. On a slow phone, a double tap on "It won't turn" marks two lockshields.**

- **Input:** a real job with Room 1 to Room 30, all read, and the CPU slowed 6 times. The step closes Room 29. Double tap "It won't turn".
- **Right answer:** only Room 29 is marked. The ticket says "A double tap marks only that one", and that it works on a phone.
- **What it did:** Room 28 was marked too, though nobody had tried it. A marked lockshield gets no more advice, and the card says to free or replace it.

This is how many of five tries went wrong.

| Radiators | Bug 1, slowed 4 times | Bug 1, 6 times | Bug 2, 4 times | Bug 2, 6 times |
|-|-|-|-|-|
| 4 | not tried | 1 | 0 of 1 | 0 of 2 |
| 8 | not tried | 4 | not tried | not tried |
| 12 | 2 | 5 | 0 of 1 | 0 |
| 16 | 2 | 5 | 1 | 3 |
| 20 | 5 | 5 | 1 | 4 |
| 30 | 5 | 5 | 2 | 5 |

**3. A warning about a pass is printed on the card.** This one is small.

- **Input:** Hall is hot all over at 70/66. Bedroom is 1½ turns open, and lukewarm all over at 68/46. Choose "Plan a pass", "Start the pass" and "It won't turn", which gives the card. Print it.
- **Right answer:** just the card, which is left with the house. The warning is for the fitter, and isn't in the copied text.
- **What it did:** in the print view, a yellow box inside the card's border, above its title, says "Hall's turn is dropped, since it has the only lockshield that's fully open." It's still there after a reload.

### For the owner to decide

- **Should a mark be cleared without a turn?** A lockshield that was marked by mistake, or freed and left at the same setting, stays on the card as seized. The only way out in that job is to enter a turn away and a turn back. If it's the only one that's fully open, even that is refused until another has been opened fully.
- **Should the card's last line leave out a seized lockshield?** Every card says "To restore a setting, shut the lockshield clockwise", just under the line that says not to force one. The ticket says that the page never asks for a marked one to be turned.
- **Should a lockshield that's seized nearly shut be treated like a shut one?** Take three radiators at 70/60, and a fourth that's ¼ turn open and lukewarm at 54/20. Once that's marked, the page starts closing the three, and forecasts 10% to 11% for the fourth. In `made_up_house(2036)`, with Room 1 seized fully open and Room 2 seized at ¼ turn, 12 turns took the four others to ½ turn, to warm Room 2's return from 18.5 to 21.5 °C. Of 1,379 houses with a mark, many of them nearly shut, 53 ended less even than they began. README.md's 200 have none that does.
- **Should the figures leave out a radiator that's seized shut?** With the other three alike at 70/60, the card says "The temperature drops differ by up to 9.0 °C", and each of them has a share of 133%.
- **A failed save loses a mark too.** The page says that it couldn't save, but after a reload it asks for the seized lockshield to be turned again. README.md's accepted limit names only a lost turn.

## 2027-01-09, at 03cee6c

The code is as it was for the review above, so I looked elsewhere, and didn't try its bugs again. I followed the advice through over 2,000 made-up jobs, some with a slow pump, a 55 °C boiler, ten-turn valves, or every valve nearly shut. In Chromium I tried jobs saved by four earlier versions, a killed browser, blocked storage, a frozen tab, Back, dragging by mouse and touch, the keyboard, double taps on a dialog's "Cancel", time zones, PDFs in dark mode and over two pages, 60 radiators, and about 6,900 random steps in two tabs. I saw no panic, no lost data, and no proved rule broken.

Radiators are as above: medium, on the ground floor, and fully open at 3 turns, unless it says otherwise.

### Bugs, worst first

**1. Where the hot radiators have a wide drop, the page gives up without a turn on a house that four turns would balance.**

- **Input:** Hall and Lounge are hot or lukewarm all over at 52.5/37.5, and Bedroom is lukewarm all over at 47/22.5.
- **Right answer:** close Hall or Lounge a little. This is SPEC.md's own case, and the page itself gives them 130% each and Bedroom 40%. The table has what the project's simulator reads as they're closed. The page takes all four turns as the fitter's own.
- **What it did:** it went straight to the card, "No further turn is likely to help", and said to check Bedroom's pipes for a restriction. There was no hint about the pump.

| Hall and Lounge | They read | Bedroom reads | The card says |
|-|-|-|-|
| Fully open | 52.5/37.5 | 47/22.5 | No further turn is likely to help |
| 1½ turns open | 52/36.5 | 49.5/27 | No further turn is likely to help |
| ¾ turn open | 51.5/34.5 | 51.5/33 | The house is balanced |

The simulated house is `Plumbing { head: 40.0, boiler: 25.0, riser: 0.0, flow_tenths: 550, … }`, with `Hidden { pipe: 0.0, tails: 0.2 }` twice and then `Hidden { pipe: 3.0, tails: 1.0 }`. The page also gives up at once on 55/40, 55/39 and 52/24, and on 70/49, 70/49 and 66/30, where it does suggest the pump. With the first two at 52.5/39 it advises a turn. README.md gives no such limit. I built this house by hand: 200 of `made_up_house`'s, with the pump slowed, all got at least one turn.

**2. The card calls a hot radiator the coolest, beside one that's cold all over.** This one is small.

- **Input:** Hall is hot all over at 70/60, Lounge is hot all over at 70/61, and Bedroom is cold all over at 70/66, which is one of README.md's signs of air. Choose "Only water came out".
- **Right answer:** the card says that Bedroom is still cold all over, and sends nobody to Hall, which works.
- **What it did:** it said "Bedroom: still cold at the top", and "Hall: the coolest radiator, with its return at 60.0 °C. If the room is still cold, check its pipes for a restriction." Bedroom's share was 2%, just after the step had said that hot water is passing through it.

### For the owner to decide

- **Should the page try a turn for a bedroom that's stone cold?** With three radiators hot at 70/65, and Bedroom cold all over at 25/19 with its valve free, it gives the card at once. It advises a turn if the three are at 70/65, 70/64 and 70/63, or if Bedroom is lukewarm at 30/19. The gain may be slight. In one simulated house of six where it gave up, 19 turns took Bedroom's flow pipe from 26 to 48 °C, but its return only to 18.5 °C.
- **Should a house with every lockshield nearly shut be told to open them?** Four radiators, each ¼ turn open of 5 and lukewarm at 64/36, get "The house is balanced" and "Try a higher pump speed". In the simulator, opening them all brings every return to 64 °C or more. Three at ¼ turn and 40/21 get "balanced" with nothing to do.
- **Should a return pipe that's colder than the room be queried?** "Hot all over" at 70/6, a slip for 70/60, is taken. With two others at 70/60, the page then closes one of them. If another is cold at the bottom at 66/30, it's sent to be flushed, by comparison with the 6.0 °C.
- **Should the list be open to correction during a job?** A radiator that was missed, or a travel that was miscounted, can be put right only by ending the job. That loses the repairs, the marks and any sludge that was left.
- **Should README.md give a lowest boiler temperature?** With radiators lukewarm at 33/29, 32/28 and 29.5/26, as on a heat pump, the third is suspected of a stuck valve. The card then says that it "gets next to no water", with a share of 2%.
