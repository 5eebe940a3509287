# Reviews

## 2027-01-08, after "Keep my place in the address"

I found two small bugs, both in what's drawn. Nothing lost a saved correction, panicked or put riding in the history.

### Bugs

**1. On a phone held sideways, the opening words hide a bicycle that starts behind a sea.**
- Input: in a window of 568 by 320, open `?sheet=1&at=436_-1403_356`. That's the address after riding to the far side of the kraken's ring road, so a reload there does the same.
- Right answer: the bicycle shows, as it did before the reload. The ticket keeps a spot "wherever that is", and README.md said that the panels don't hide a bicycle that has stopped beside an enormity.
- What it did: the opening words cover the rider and the frame, and only the bottoms of the wheels show. It stays so until you've ridden away. About half is covered behind Atlantis, or behind the kraken at 667 by 331 or 844 by 340. I didn't see it in an upright or a desktop window.

**2. At the end of a guided ride, the bicycle sometimes turns round to face the way it came.**
- Input: open `?sheet=2`, press F, and let it stop. Do that several times.
- Right answer: the same facing each time, which is the way that it was going. Nothing told it to turn.
- What it did: of 12 tries, 7 ended at `at=-46_-270_303` and 5 at `at=-46_-270_123`, which is the opposite way. The place is right, and a reload keeps whichever facing it got.

### For the owner to decide

- **A finished sheet doesn't stay at its spot.** With 20 of 20, a reload or Back at the kraken shows it for about four seconds, and then draws back to the whole sheet, where its label is gone. It does that even if you've already set off by T. M brings the close view back. Should it draw back only after the ring that finishes the sheet?
- **With storage full, Back loses corrections too.** Ring, go to another page, and come Back: "1 of 20" is "0 of 20", even where the browser could have kept the page. The remark only warns that "a reload will lose this".

### What I tried

All of it was in Chromium, on the built site.
- Reloads, Back and Forward at the lie's stops, and a friend's tab at the kraken. Also jumps over an entry, a fragment, Back with the dialog open, and the site in a subfolder.
- Spots that are empty, badly escaped, repeated or huge, and a spot with no sheet or a bad one. Saves that are cut short, repeat a marvel or name one that isn't there.
- About 900 random steps of riding, ringing, choosing a sheet, pasting an address, Back, Forward and reloading. The tally always matched the save, and only choosing a sheet took anything out of one.
- The view in every frame from a reload to the end of the lie's call, for three stories in eight windows. It never moved.
- A chase with a reload before and after each ring, on 24 sheets across eight touch windows. The label and the figure were whole in all 1,824 checks.
- A slow drag that stops the bicycle many times a second, with Back straight after it. The address can lag by half a second, and ends up right.

I didn't look for README.md's rare case of a cyclist hiding a detail in a window that's 320 high.
