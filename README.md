# It Was a Puddle

You are a correction, on a bicycle. The lie left the bakery ten minutes ago, and the blueprint of the town has been redrawn wherever it was believed. The puddle is a pond, then a lake with a ferry, and by the suburbs it's a sea with a navy, or a kraken, or Atlantis. Ring your bell, and it folds down to actual size.

| To | Do this |
|-|-|
| Ride | Hold the arrow keys or W, A, S and D, or click or tap where you want to go |
| Ring the bell | Space |
| Be led to the next marvel, or toward smaller things | F, or T |
| See the whole sheet | M. The wheel or a pinch zooms |
| List your revisions | R |
| Choose another rumor | N |

Apart from steering, each key has a button too. There are 999 sheets, each with its own layout, and they take turns among three stories: a puddle, a molehill and a slightly large goose. The sheet is in the address, as in `?sheet=3`. Corrections aren't saved, so a reload lets the rumor out again.

It's written in Stet, whose pages are experimental, and has only been tried in Chromium.

    stet run --watch                  # serves the page
    stet prove --thorough             # proves the claims
    stet test --thorough --scripts    # needs Chromium
    stet release                      # writes the site to site/dist

## The rules that it keeps

The proofs are about the code in site/src/rules, and about calls that return. No proof covers what's drawn.

**Each exaggeration grows out of the one before it.**
- Proved: it's over half as large again as its source, both in its stated size and in its plot's radius, and it has all of its source's details and one more.
- Tested: its picture has every one of those details, in the same place and larger.

**Riding toward smaller things finds the truth.**
- Proved: the town's plan has a street from every exaggeration to its smaller source, and nothing is as small as the truth.
- Tested: on all 999 sheets, the truth is the only place with nothing smaller next to it. A page test rides back from the sea.

**Every street stays reachable.**
- Proved: there's a way from any corner of the roads to any other, the bell never removes a road, and the bicycle is always on one.
- Tested: on all 999 sheets, the planned streets become roads, and no marvel's ground covers one. On a few sheets, no house stands on a road, guided rides arrive, and the arrow keys can enter every street.

**There's no timer, and ringing is optional.**
- Proved: neither steering nor the passing of time changes the town, its roads or its corrections. The bell corrects just the marvels that are in earshot, never undoes a correction, and never corrects the truth.
- Tested: which marvels are in earshot, and that every one can be visited without ringing.

**A corrected marvel leaves a note, and a faint outline to ride through.**
- Only tested, by reading the canvas's pixels, and by riding to the middle of a corrected sea.

The bell's sound isn't tested.

## Where things are

In site/src:

- **rules/** has the spread of the story, the town, its roads, the bicycle and the ride.
- **stories/** has the words of the three rumors.
- **art/** turns those into sketches, which are plain values.
- **paint/** puts sketches on the canvas.
- The files beside them are the page's state and views.

The page uses Stet's look, icons, dialog, tooltips, shortcuts, gestures and data_table. It leaves out toasts, since a bell gets rung over and over, and one line that's replaced doesn't pile up over the drawing. It leaves out menus, since choosing a sheet takes a form. The view follows the bicycle, so it zooms by gestures, and not by zoomable.
