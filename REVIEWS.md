# Reviews

## 2027-01-09, at 46604d5

I drove the built page in Chromium: seized lockshields in single turns, passes and flushes, two tabs, reloads, a failed save, printing, odd names and temperatures, up to 30 radiators, and double taps at six phone sizes. I also followed the advice in 2,000 more made-up houses with seized lockshields. I saw no panic, and no proved rule broken.

Below, radiators are medium and on the ground floor, with 3 turns of travel and fully open, unless it says otherwise.

### Bugs, worst first

The first two were seen on an emulated 390 × 664 touch screen, with the button three quarters of the way down, the taps 0.2 s apart, and Chromium's CPU throttling standing in for a slow phone. Neither showed at full speed on an idle desktop, and I had no real phone. Every radiator is hot all over at 70/66, but for the last, which is lukewarm all over at 68/46.

**1. On a slow phone, a double tap on "Save reading" enters a turn that was never made.**

- **Input:** a real job with Room 1 to Room 12, and the CPU slowed 6 times. Double tap "Save reading" on the last reading.
- **Right answer:** all twelve readings stand, and the step is "Room 11: close the lockshield by 1½ turns", as it is at full speed. The fitter hasn't turned anything.
- **What it did:** the second tap pressed "I've turned it". The page went to "Reading 1 of 12" with no warning. The round's readings no longer count, and the job has Room 11 at 1½ turns open while it's really fully open. Later advice and the card go by that setting.

**2. On a slow phone, a double tap on "It won't turn" marks two lockshields.**

- **Input:** a real job with Room 1 to Room 30, all read, and the CPU slowed 6 times. The step closes Room 29. Double tap "It won't turn".
- **Right answer:** only Room 29 is marked. The ticket says "A double tap marks only that one", and that it works on a phone.
- **What it did:** Room 28 was marked too, though nobody had tried it. A marked lockshield gets no more advice, and the card says to free or replace it.

This is how many of five tries went wrong.

| Radiators | Bug 1, slowed 4 times | Bug 1, 6 times | Bug 2, 4 times | Bug 2, 6 times |
|-|-|-|-|-|
| 4 | not tried | 1 | 0 of 1 | 0 of 2 |
| 8 | not tried | 4 | not tried | not tried |
| 12 | 2 | 5 | 0 of 1 | 0 |
| 16 | 2 | 5 | 1 | 3 |
| 20 | 5 | 5 | 1 | 4 |
| 30 | 5 | 5 | 2 | 5 |

**3. A warning about a pass is printed on the card.** This one is small.

- **Input:** Hall is hot all over at 70/66. Bedroom is 1½ turns open, and lukewarm all over at 68/46. Choose "Plan a pass", "Start the pass" and "It won't turn", which gives the card. Print it.
- **Right answer:** just the card, which is left with the house. The warning is for the fitter, and isn't in the copied text.
- **What it did:** in the print view, a yellow box inside the card's border, above its title, says "Hall's turn is dropped, since it has the only lockshield that's fully open." It's still there after a reload.

### For the owner to decide

- **Should a mark be cleared without a turn?** A lockshield that was marked by mistake, or freed and left at the same setting, stays on the card as seized. The only way out in that job is to enter a turn away and a turn back. If it's the only one that's fully open, even that is refused until another has been opened fully.
- **Should the card's last line leave out a seized lockshield?** Every card says "To restore a setting, shut the lockshield clockwise", just under the line that says not to force one. The ticket says that the page never asks for a marked one to be turned.
- **Should a lockshield that's seized nearly shut be treated like a shut one?** Take three radiators at 70/60, and a fourth that's ¼ turn open and lukewarm at 54/20. Once that's marked, the page starts closing the three, and forecasts 10% to 11% for the fourth. In `made_up_house(2036)`, with Room 1 seized fully open and Room 2 seized at ¼ turn, 12 turns took the four others to ½ turn, to warm Room 2's return from 18.5 to 21.5 °C. Of 1,379 houses with a mark, many of them nearly shut, 53 ended less even than they began. README.md's 200 have none that does.
- **Should the figures leave out a radiator that's seized shut?** With the other three alike at 70/60, the card says "The temperature drops differ by up to 9.0 °C", and each of them has a share of 133%.
- **A failed save loses a mark too.** The page says that it couldn't save, but after a reload it asks for the seized lockshield to be turned again. README.md's accepted limit names only a lost turn.
