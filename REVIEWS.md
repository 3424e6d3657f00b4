# Reviews

## 2027-01-09, of commit 1ec1423

I found no bug in the transcript, the rulings, the misses or the verdict, and three small ones in the
layout on a phone. All of it was tried on the built page in Chromium, and none on a real phone.

### What I tried

- 382 hearings and appeals of all four disputes, with random cuts and answers, which reached all three
  outcomes. Their 3,435 rival's lines, 1,213 misses and 155 quotations, and their outcomes and stars,
  agreed with a separate model written from README.md and the answer key. I read the key too.
- Keys during a pause, with Caps Lock, on the number pad and with Mute focused, and whether a late
  tap where Interrupt or Next word was would land on one of the verdict's buttons.
- Muting in mid-fanfare and from a second tab, and storage that's full, blocked or damaged.
- A hearing and three appeals in 27 windows from 320x454 to 1920x950, looking for covered words.

### Bugs, worst first

1. **On a short phone held sideways, the moon's black marks are out of sight.**
   - Input: a touch screen of 740x304 or 640x304, which is a phone 360 high less an address bar. Begin
     The Missing Moon, or its appeal.
   - Right: README.md says that on a phone, held either way, the black marks and an appeal's number of
     unspent keepsakes are in sight with the rest. Two black marks lose the dispute.
   - Seen: the slate ends at Temper, and has to be scrolled to show the black marks and the appeal's
     count. At 667x331 and 568x320 the marks show, but the count doesn't.
2. **Choosing the dispute that's already selected doesn't scroll to Begin.**
   - Input: a first visit at 844x390. Scroll down to the tabs, and tap The Goat in the Cabbages.
   - Right: the playbill scrolls to its top, as it does for the other three. README.md says "In any
     window, choosing a dispute scrolls the playbill to its top".
   - Seen: nothing happens, and Begin stays wholly above the window. The page doesn't scroll at
     667x375, 390x700 or 360x640 either. At the last two, Begin is out of sight once an appeal is on offer.
3. **After a reload, the playbill opens with Begin out of sight.**
   - Input: at 844x390, 667x375, 390x700 or 360x640, with a star for each dispute, finish the goat's
     hearing. Scroll 900 pixels down the verdict to read the transcript, and reload.
   - Right: "the playbill opens with all of Begin in sight" (README.md, and the ticket's case 7).
   - Seen: it opens scrolled down, with Begin from 172 to 451 pixels above the window.

### For the owner to decide

README.md names both of these, so I haven't counted them as bugs.

- **A cut that's too early isn't shown where it should have been.** "I will give you my—" says "Missed
  by 1 word", with no underline, and nothing says that it was early. The ticket asks for an underline on
  each miss, but SPEC.md allows no unspoken word in the transcript. This is README.md's open question.
  It isn't rare: 663 of the 1,213 misses in my random play were early.
- **A few whole sentences are ruled "Unfinished",** since they stop inside a clause. "I pledge to give
  up—" in the bell's appeal reads as a promise, and "I nibbled—" in the moon's as an admission. Each
  counts for nothing, and costs a drop of oil. README.md says that the scripts are worded to avoid an
  outright concession there.

## 2027-01-09, a second review, of commit 27972d9

The code is the same as for the review above, so its three bugs stand, and I looked where it didn't. I
found no wrong transcript, verdict or saved star, and three more small bugs. All of it was tried on the
built page in Chromium, and none on a real phone or with a screen reader.

### What I tried

- Two hearings in real time at the Furious pace, one with the processor slowed six times. Words came
  within 35 ms of their time at every temper, and all 26 cuts kept just the words on the cloth.
- In mid-speech: a change of pace, a hidden tab, leaving the page and going Back, turning the phone,
  two fingers at once, and a double press on Pause and on Carry on. The recess in five phone windows.
- Winning all four appeals with three stars, and reloading. Copy, with the real clipboard.
- Moving the focus by keyboard, keys after a click on no control, and French and Russian keyboards.
- High contrast, larger type and other fonts, and the playbill in 14 more windows.
- Cuts that end on a word such as "in", which the answer key doesn't have to list.

### Bugs, worst first

1. **In high contrast, the lamp never runs down and a black mark never shows.**
   - Input: turn on forced colors, as a Windows contrast theme does. I used Chromium's emulation, both
     dark and light. In The Borrowed Teapot, catch the first speech and let the accusation finish.
   - Right: the slate shows ten of twelve drops and one black mark of two, as it does in the usual
     colors. They're the only warning of either way to lose.
   - Seen: all twelve drops and both marks are the same empty outline, and no number is shown.
2. **An accusation that was stopped comes back word for word, ahead of those that are unheard.**
   - Input: the goat's appeal, when it opens with "Somebody let a goat into my garden" or "Judge, his
     goat ate all my cabbages". Catch the first speech on its first concession, Flatter, and cut the
     accusation before its last word. Prod, catch a demand in the same way, and Flatter again.
   - Right: one of Farmer Burdock's other two accusations. README.md says that "unheard speeches come
     before repeats", and cutting before the last word is just what the playbill teaches.
   - Seen: after their exclamations, lines 4 and 8 are both "On the eve of the show you deflated my—".
     The teapot's appeal repeats "The beak that emptied my fish pond was—" in the same way.
3. **In a wider font, Read back spills out of its button on a phone held sideways.**
   - Input: a browser that has none of the fonts that the page names, so that it uses its own serif.
     Mine was DejaVu Serif. At 844x390 or 667x375, begin the goat's appeal and cut the first speech.
   - Right: README.md says that the buttons are in sight, and that a hearing needs no scrolling.
   - Seen: "No keepsake to spend" runs 23 pixels below its button and off the window, and the page
     is 16 pixels too high. Upright, it fits. The page brings no font of its own, and here it's
     usually drawn in the narrow Liberation Serif, so try a real phone too.

### For the owner to decide

- **A double press on Carry on interrupts the rival.** Pause in mid-speech at 1280x800, 844x390 or
  667x375, and press Carry on twice, 120 ms apart. The second press lands on the stage, so the line is
  "Hear me, Judge! I will—", and a drop of oil is gone. README.md says that a press on the stage
  counts, but an appeal's answers and the verdict are both guarded against such a late press.
- **Two more whole sentences are ruled "Unfinished",** both in the moon's appeal: "I shall put the moon
  back in—" and "I cast my net in—". They come through a gap that README.md names: a cut that stops on
  a word such as "in" needn't be in the answer key, so the key doesn't bring it up to be read.
- **With the browser's type set to 24 pixels,** the playbill at 390x700 opens with Begin below the
  window, and Mute partly off its right edge. At 20 pixels it fits.
- **N and P do nothing while a Russian keyboard layout is on.** Their buttons are still there.
- **Choosing a dispute with an arrow key doesn't scroll the playbill to its top** at 800x600, though
  README.md says that choosing one does in any window. The tab and Begin stay in sight, so it may be
  README.md that should change.
