# Reviews

## 2027-01-09, of commit 1ec1423

I found no bug in the transcript, the rulings, the misses or the verdict, and three small ones in the
layout on a phone. All of it was tried on the built page in Chromium, and none on a real phone.

### What I tried

- 382 hearings and appeals of all four disputes, with random cuts and answers, which reached all three
  outcomes. Their 3,435 rival's lines, 1,213 misses and 155 quotations, and their outcomes and stars,
  agreed with a separate model written from README.md and the answer key. I read the key too.
- Keys during a pause, with Caps Lock, on the number pad and with Mute focused, and whether a late
  tap where Interrupt or Next word was would land on one of the verdict's buttons.
- Muting in mid-fanfare and from a second tab, and storage that's full, blocked or damaged.
- A hearing and three appeals in 27 windows from 320x454 to 1920x950, looking for covered words.

### Bugs, worst first

1. **On a short phone held sideways, the moon's black marks are out of sight.**
   - Input: a touch screen of 740x304 or 640x304, which is a phone 360 high less an address bar. Begin
     The Missing Moon, or its appeal.
   - Right: README.md says that on a phone, held either way, the black marks and an appeal's number of
     unspent keepsakes are in sight with the rest. Two black marks lose the dispute.
   - Seen: the slate ends at Temper, and has to be scrolled to show the black marks and the appeal's
     count. At 667x331 and 568x320 the marks show, but the count doesn't.
2. **Choosing the dispute that's already selected doesn't scroll to Begin.**
   - Input: a first visit at 844x390. Scroll down to the tabs, and tap The Goat in the Cabbages.
   - Right: the playbill scrolls to its top, as it does for the other three. README.md says "In any
     window, choosing a dispute scrolls the playbill to its top".
   - Seen: nothing happens, and Begin stays wholly above the window. The page doesn't scroll at
     667x375, 390x700 or 360x640 either. At the last two, Begin is out of sight once an appeal is on offer.
3. **After a reload, the playbill opens with Begin out of sight.**
   - Input: at 844x390, 667x375, 390x700 or 360x640, with a star for each dispute, finish the goat's
     hearing. Scroll 900 pixels down the verdict to read the transcript, and reload.
   - Right: "the playbill opens with all of Begin in sight" (README.md, and the ticket's case 7).
   - Seen: it opens scrolled down, with Begin from 172 to 451 pixels above the window.

### For the owner to decide

README.md names both of these, so I haven't counted them as bugs.

- **A cut that's too early isn't shown where it should have been.** "I will give you my—" says "Missed
  by 1 word", with no underline, and nothing says that it was early. The ticket asks for an underline on
  each miss, but SPEC.md allows no unspoken word in the transcript. This is README.md's open question.
  It isn't rare: 663 of the 1,213 misses in my random play were early.
- **A few whole sentences are ruled "Unfinished",** since they stop inside a clause. "I pledge to give
  up—" in the bell's appeal reads as a promise, and "I nibbled—" in the moon's as an admission. Each
  counts for nothing, and costs a drop of oil. README.md says that the scripts are worded to avoid an
  outright concession there.
