# Reviews

## 2027-01-08, after "Keep my place in the address"

I found two small bugs, both in what's drawn. Nothing lost a saved correction, panicked or put riding in the history.

### Bugs

**1. On a phone held sideways, the opening words hide a bicycle that starts behind a sea.**
- Input: in a window of 568 by 320, open `?sheet=1&at=436_-1403_356`. That's the address after riding to the far side of the kraken's ring road, so a reload there does the same.
- Right answer: the bicycle shows, as it did before the reload. The ticket keeps a spot "wherever that is", and README.md said that the panels don't hide a bicycle that has stopped beside an enormity.
- What it did: the opening words cover the rider and the frame, and only the bottoms of the wheels show. It stays so until you've ridden away. About half is covered behind Atlantis, or behind the kraken at 667 by 331 or 844 by 340. I didn't see it in an upright or a desktop window.

**2. At the end of a guided ride, the bicycle sometimes turns round to face the way it came.**
- Input: open `?sheet=2`, press F, and let it stop. Do that several times.
- Right answer: the same facing each time, which is the way that it was going. Nothing told it to turn.
- What it did: of 12 tries, 7 ended at `at=-46_-270_303` and 5 at `at=-46_-270_123`, which is the opposite way. The place is right, and a reload keeps whichever facing it got.

### For the owner to decide

- **A finished sheet doesn't stay at its spot.** With 20 of 20, a reload or Back at the kraken shows it for about four seconds, and then draws back to the whole sheet, where its label is gone. It does that even if you've already set off by T. M brings the close view back. Should it draw back only after the ring that finishes the sheet?
- **With storage full, Back loses corrections too.** Ring, go to another page, and come Back: "1 of 20" is "0 of 20", even where the browser could have kept the page. The remark only warns that "a reload will lose this".

### What I tried

All of it was in Chromium, on the built site.
- Reloads, Back and Forward at the lie's stops, and a friend's tab at the kraken. Also jumps over an entry, a fragment, Back with the dialog open, and the site in a subfolder.
- Spots that are empty, badly escaped, repeated or huge, and a spot with no sheet or a bad one. Saves that are cut short, repeat a marvel or name one that isn't there.
- About 900 random steps of riding, ringing, choosing a sheet, pasting an address, Back, Forward and reloading. The tally always matched the save, and only choosing a sheet took anything out of one.
- The view in every frame from a reload to the end of the lie's call, for three stories in eight windows. It never moved.
- A chase with a reload before and after each ring, on 24 sheets across eight touch windows. The label and the figure were whole in all 1,824 checks.
- A slow drag that stops the bicycle many times a second, with Back straight after it. The address can lag by half a second, and ends up right.

I didn't look for README.md's rare case of a cyclist hiding a detail in a window that's 320 high.

## 2027-01-08, a second look: input, dialogs and browser settings

The same code as above. I found four small bugs. Nothing lost a correction or panicked.

### Bugs

**1. A double-click on the whole sheet, or a click that slips, can lead to the wrong marvel.**
- Input: at 1280 by 800, open `?sheet=1`, press M and wait three seconds. Double-click Atlantis at (1040, 480), with 0.2 seconds between the clicks. Or press there, slip 10 pixels to the right, and let go a tenth of a second later.
- Right answer: the bicycle rides to Atlantis, as it does for one clean click. The pointer was on Atlantis when it was pressed, and README.md says that any marvel on the whole sheet can be tapped.
- What it did: the double-click stopped at the lagoon with ruins, in all 4 tries with 0.2 or 0.3 seconds between the clicks, and in 1 of 5 quicker ones. The slip stopped at the mere with a drowned church, two marvels short, both times. A slip of 5 pixels is fine. At 390 by 800, a double tap at (130, 280) stopped at the lake with an island, where one tap goes to the South Seas.

**2. With the browser's font size turned up, the title block hides the buttons that steer.**
- Input: set Chromium's default font size to 20 ("Large") in a window of 900 by 700, or to 24 ("Very large") at 1024 by 768 or 768 by 1024. Open `?sheet=1`.
- Right answer: all four buttons can be seen and clicked. README.md says that the panels don't overlap, and that each key has a button.
- What it did: "Chase the lie" is wholly under the title block in all three, and can't be clicked. At 768 by 1024, so is nearly all of "Follow the rumor". The buttons are clear at 1366 by 650.

**3. On a small phone that has none of the four fonts in style.css, the title block covers part of the bell and cuts off a heading.**
- Input: run Chromium with only Liberation Sans and Liberation Serif, so that `sans-serif` has Arial's widths. Android should be much the same, though I had none to try. Open `?sheet=1&at=-1098_304_143` at 320 by 568, and `?sheet=1&at=-2159_289_144` at 568 by 320.
- Right answer: the panels don't overlap, and their words are whole, as they are with Liberation Sans Narrow.
- What it did: in the first, the title block covers the bottom 11 pixels of Ring, which can still be tapped. That happens at 10 of the 63 stops on sheets 1 to 3 in that window, and at one at 360 by 640. In the second, "CORRECTED" runs off the sheet after "CORRECT". The words on the canvas are fine: labels.py, reload.py and chase.py pass with these fonts.

**4. In a high-contrast theme, a blank bar lies over the drawing.**
- Input: turn on forced colors (I emulated `forced-colors: active`), and open `?sheet=1` at 1280 by 800.
- Right answer: nothing shows above the bell until there's a remark.
- What it did: a solid black bar of about 220 by 17 pixels stays above the buttons. In a light theme it's white.

### For the owner to decide

- **One step of zooming out takes away most labels on a phone.** At 390 by 800, press - once and follow the rumor: the label is missing at 15 of sheet 1's 20 stops, such as "ROWBOAT, SEATS 1", though there's room. The zoom carries over to a newly chosen sheet. The code means to stop keeping a place for the words, but README.md promises the label at every stop, whatever the zoom.
- **A second F can undo the first.** From `?sheet=1&at=-1646_-1639_316`, the gulf, F heads for the next district. Press it again as the strait goes by, and the bicycle turns back to the gulf.
- **A sheet number that's refused gets no reason.** Type 1000 in the dialog, and Enter does nothing. The button is gray, and nothing on the page says that sheets go from 1 to 999.
- **On a Russian layout, the key marked F does nothing**, though the help lists it. I didn't try the other letters.
- **Ring doesn't answer a second finger** while the first is on the drawing, so you can't lead with one thumb and ring with the other. I saw that with emulated touch.
- **With storage blocked, a second ring wipes the warning.** "Not saved" gives way at once to "Already corrected.", and the correction is still unsaved.

### What I tried

All of it was in Chromium, on the built site.
- Caps Lock, Shift and Ctrl, and keys from Dvorak, AZERTY and German layouts. Keys inside each dialog and after it closes, a focused button that's disabled or removed, and 14 odd sheet numbers.
- Drags that end on a panel or under a dialog, two mouse buttons at once, and pinches with a still finger or both in one place.
- The panels at every stop of three sheets in 25 windows, with each of the two fonts. Resizing from 1 by 1 to 3840 by 2160 during a ride. Labels after zooming in and out.
- Finishing a sheet, leaving before and after its stamp, and coming Back.
- About 3,300 random steps of steering, clicking, zooming and ringing, in 131 rides at 4 to 144 frames a second. L always ended at the marvel that Revisions named, the tally matched the save, and Revisions was the same after a reload.

I didn't listen to the bell or use a screen reader.
