# It Was a Puddle

This is a web page on which you cycle through the blueprint of a town that has been redrawn to match a rumor. Outside the bakery is a puddle. A street later it's a pond, then a lake with a ferry, and by the suburbs it's a sea with a navy. You are the correction: ring your bell, and whatever is near folds down to actual size. There's no timer, and nothing to lose.

## Take a first ride

The page is written in Stet, whose pages are experimental, and it has only been tried in Chromium. With Stet and Node installed, run this in the project's folder, and open the address that it prints.

    stet run --watch

1. Press F. The bicycle rides off, and the title block in the corner says "A pond with a rowboat".
2. When it stops, press Space. The pond folds down, and the page says "Corrected: A pond with a rowboat."
3. Press T to ride back to the puddle, and then L to chase the lie to Atlantis.

| To | Do this |
|-|-|
| Steer | Hold the arrow keys or W, A, S and D, or click or tap where you want to go |
| Ring the bell | Space |
| Follow the rumor, or ride toward smaller things | F, or T |
| Chase the lie | L |
| See the whole sheet | M |
| Zoom | + and -, the wheel or a pinch |
| List your revisions | R |
| Choose another rumor | N |

Apart from steering and zooming, each key has a button too.

## The words that it uses

- A **sheet** is one town. There are 999, each with its own layout, and they take turns among three stories: a puddle, a molehill and a slightly large goose.
- The **truth** is at the bakery. A **marvel** is one of a sheet's 20 exaggerations of it, and is **standing** until it's corrected.
- A **plot** is the ground that a marvel or the truth takes up. A **ring road** goes round each plot, and streets join the ring roads.
- A marvel's **label** names its newest detail, and its **figure** gives its size. Once it's corrected, it has a **note** too.
- A **guided ride** steers itself, after a click or F, T or L. A **stop** is the place in front of a plot where those keys leave you.
- A **spot** is any place where the bicycle is at rest, with the way that it faces.
- The **lie** is the cyclist in white, on a penny-farthing. A **loan** is a detail that it has carried from one marvel to another.
- The **panels** are the boxes and buttons over the drawing, such as the opening words that show until you set off. A **remark** is the line above the bell, which shows what a ring did, or the lie's **call**.

## The rules

What's **proved** holds for every input, in any call that returns. No proof covers what's drawn, or where the steering takes the bicycle. What's **checked by the compiler** is that no other code can make a certain call, which doesn't say when the allowed code runs or what it passes. Everything else here is **only tested**, often on just a few sheets and windows. Rules about the layout are for windows from 320 by 568 up, either way round.

### The town

**Each marvel grows out of the one before it, so riding toward smaller things finds the truth.** It's proved that a marvel is over half as large again as its source, in its stated size and in its plot's radius, and has all of its source's details and one more. It's also proved that a street joins the two, and that nothing else is as small as the truth. It's only tested that nowhere else lacks a smaller neighbor, and that the picture has those details, in the same places and larger, with a dashed outline of each earlier size.

**Every street stays reachable.** It's proved that each street and ring road in the plan is a road, that all roads connect, that nothing a rider does removes or moves one, and that the bicycle is always on one. That a road's corners are where the plan puts them is checked whenever it's paved. It's only tested that no marvel or house covers a road, that the bicycle never runs off the end of one, and that guided rides arrive.

### Riding

**The keys can take every road.** If a key points off a ring road, toward a street or a path just round the bend, the bicycle makes for that turning. That works at speed, or from a standing start up to 30° round the ring road. Letting go of a key doesn't cancel a guided ride. A guided ride ends facing the way that it was going, and being led to where you're standing doesn't turn you. All of this is only tested.

**The keys in the places of W, A, S and D steer on any layout.** So on Colemak, Revisions has only its button. It's proved that they're never tried as shortcuts unless Ctrl, Alt or Meta is held, and that only a finger or the main mouse button starts a click or a drag. That they steer is only tested.

**A second F never undoes the first.** While F is leading to a standing marvel, another F changes nothing until the title block names that marvel. At any other time, F leads on from the marvel that the title block names. It's proved that F changes nothing while the ride remembers such a marvel, that any other steering forgets it, and that F always leaves a guided ride under way if there's a next marvel. That it remembers the right marvel for the right time is only tested.

**There's no timer, and ringing is optional.** It's proved that neither steering nor time changes the town, its roads or its corrections, and that drawing a frame never starts the ride again. The compiler checks that a ride is only started by loading the page, choosing a sheet, Back or Forward, and never by the page's two timed waits. It also checks that only the keys and the buttons ring, and that a frame never steers or rings. A new timer could still call that code, and only the tests would notice. It's only tested that every marvel can be visited without ringing, and that the same moves at the same pace of frames give the same ride, however late they're made.

### The bell

**The bell corrects just the marvels in earshot.** That's proved, and so is that it never undoes a correction or corrects the truth. Earshot is proved to reach at most 154 beyond a marvel's edge, and from any finite position at least 58, where a house is about 24 across. It's only tested that the distance is measured rightly, that earshot grows toward the suburbs, and that the bell sounds once for each ring unless it's muted. What it sounds like isn't tested.

**A corrected marvel leaves a note, and a faint outline to ride through.** It's proved that a path goes round its middle, that each of its streets leads to that path, and that they stay open. It's also proved that in Revisions it has its own note and keeps its number. Drawing the note, the outline, the paths and the truth in the middle is only tested. So is reduced motion, with which the marvels hold still, a correction fades and the lie is simply at its new place.

### The lie

**The lie waits by the largest marvel that's still standing, and only your bell moves it.** Among equals it takes the one that F reaches first from the bakery, and once none is standing it waits at the bakery. That's proved, and so is that its ring road can be reached. The compiler checks that only ringing and resuming a save call the code that moves it. It's only tested that sizes are compared as their figures are written, and that L gets there. L also closes the whole sheet.

**Correct its marvel and it escapes with a loan.** It's proved that this counts as one escape just if another marvel is standing, that no other correction does, and that no marvel lends or borrows twice. The rest is only tested:

- One ring takes its marvels by revision number. Revisions says where the lie is and counts its escapes, which follow from the order of the corrections, so nothing more is saved.
- The lie rides to its new place along the roads, half as fast again as you could, and arrives even if you ring on the way. It looks larger by marvels that are later in the story.
- The loan is the detail that the old marvel's label named, and what one goose wore, the next one wears. It changes nothing else, goes where it hides least, and leaves an outline like any other detail. It's at least a quarter of its new plot's radius across or high, and hides at most 15% of the labeled piece and 80% of any other. A few loans stand behind their marvel, and only have to stick out.

**It calls out once for each visit, and its call doesn't move the view.** It calls when you stop in earshot, after any ring's remark, and a visit lasts until you leave earshot. The view keeps a place for the call at any stop in earshot, and always on the whole sheet. This is only tested.

### Saves and the address

**Corrections last as long as the tab.** A tab keeps each sheet's corrections through a reload, Back and Forward. Choosing a sheet in the dialog, or opening a new tab, lets the rumor out again. If the browser won't store a correction, it still happens, and its remark ends "Not saved: a reload will lose this." The next ring that can save stores them all. It's proved that a ride resumed from a saved list has just those corrections, and the compiler checks that only ringing writes the list and only choosing a sheet removes it. Writing it, reading it back and the warning are only tested.

**The address keeps your place, and one Back leaves the sheet however much you ride.** The sheet is in the address, and each time the bicycle comes to rest after riding, its spot goes there too, as in `?sheet=1&at=-1234_567_90`. That's how far east and north of the bakery it is, and its direction in degrees from east toward north. Opening the address starts the bicycle there, at rest and in view from the first frame. It's exact at a stop, to within a degree, and elsewhere within 1.5, where a road is 18 wide. A spot on a path that this tab hasn't opened gives the nearest road. A missing or unreadable spot gives the bakery, and so does choosing a sheet, which takes the spot out.

It's proved that a spot's numbers are read back as they were written, and the compiler checks that only choosing a sheet adds to the history through the router. The rest is only tested, and the way that the bicycle is drawn facing was only checked by eye.

**An address never makes a correction, or loses one that the tab has saved.** It's proved that moving to any spot changes no correction, and leaves the bicycle at rest on a road. It's only tested that a page picks up all that its tab has saved, even if the browser had frozen it meanwhile.

### The view

It's proved that the title block's scale is rounded to the nearest whole number. The rest of this part is only tested, and on most sheets just by working out where things would go, without drawing them.

**At a stop, you can read the label and the figure, at any zoom.** They're whole, even under the opening words or during the call, and move to the nearest place that's clear of the border, the panels, the remark, the bicycle, the notes and each other. A label keeps off the detail that it names, wherever there's room. The view draws back if it must, to show that detail, the dimension line and the note, but one that you've zoomed only makes room if the words would have no place. Once you've zoomed out, a marvel gets none of this until you stop beside it.

**At the lie's stop, you can also see the lie, its loan and the labeled piece.** They're clear of the panels and the call, and the lie is clear of the words and the bicycle. In a window that's 320 high, a cyclist can hide most of a detail until the opening words go. A street's name is left out under the lie, which isn't tested.

**Other marvels' words give way.** Their labels and figures are whole or left out, and a figure is also left out within 20 pixels of the nearest marvel's label. Their notes can run off the screen, and are only left out where they'd cover the words of the marvel that you're beside, the lie, or the details at its stop. An erased figure is faint, and no house shows through it.

**The whole sheet shows every marvel, and any of them can be tapped.** Each is inside the border and clear of the panels and the call, with its top, its ring road and any loan, though a beam of light may sweep under a panel. The lie shows too, and may step up to 12 pixels from its ring road to keep off a marvel's middle. A finished sheet's stamp may cover a marvel, but not the lie. In this view a low window's title block keeps only its figures, and a phone's bicycle is drawn smaller.

**The keys zoom as far as the wheel does.** The zoom carries over to a newly chosen sheet. Zooming in closes the whole sheet, but zooming out, F and T leave it showing.

**A press on the whole sheet leads where it was pressed, once you let go.** That holds for a mouse or a finger that strays less than 20 pixels. A second press within 20 pixels, and within half a second of letting go, changes nothing. Any press that strays 20 pixels is a drag, and leads to whatever is under it.

**The panels don't overlap, or hide a bicycle that has been ridden to one of the largest marvels.** Their buttons and the warning are whole, and a dialog's can be scrolled to. They grow with the browser's font size for as far as the window has room, and never shrink below what they are at 16. So a setting of 24 gives about 22 at 1280 by 800, 20 at 1024 by 768, and 16 at 320 by 568.

## Known limits

The owner has decided that these stay as they are:

- A later visit finds the rumor at full size, since corrections only last as long as the tab.
- Back drops a correction that couldn't be saved, as a reload does. Any later remark replaces the warning.
- From a near standstill, a key that's over 25° off the road can turn the bicycle back to a turning just behind it.
- A finished sheet draws back to the whole sheet whenever it's opened. M brings the close view back.
- A sheet number that's refused just leaves its button gray.
- Shortcuts go by the letter that's typed, so on a Russian layout the key marked F does nothing.
- Ring needn't answer a second finger while the first is on the drawing.
- Tests are enough for movement and drawing, and to guard against a timer.

Three bugs remain:

- In a low window, the opening words can hide a bicycle that starts behind a sea, until you ride away. Open `?sheet=1&at=436_-1403_356` at 568 by 320.
- Without any of the narrow faces in style.css, a small title block can cut off "CORRECTED". Give Chromium only Liberation Sans and Liberation Serif, and open `?sheet=1&at=-2159_289_144` at 568 by 320.
- With forced colors, a blank bar lies above the bell. Turn on `forced-colors: active`, and open `?sheet=1` at 1280 by 800.

## Working on it

    stet prove --thorough             # proves the claims
    stet test --thorough --scripts    # needs Chromium and Python
    stet release                      # writes the site to site/dist

The code is in site/src:

- **rules/** has the town, its roads, the bicycle, the lie and the ride. Nearly all of the proofs are about these.
- **stories/** has the words of the three rumors, and **art/** turns them into sketches, which are plain values.
- **paint/** puts sketches on the canvas. There panels.stet says what room is left, views.stet chooses the close view, and placement.stet places the words.
- The files beside them are the page. session.stet holds the ride, and calls on address.stet, viewfinder.stet and remarks.stet.

Tests sit beside their code, and share helpers.tests and rules/riding.tests. The scripts in test/ drive Chromium themselves, through chromium.py and canvas.py. They do what a page test can't, such as changing the font size, pressing another layout's keys, or measuring the panels with their capital letters.

The page uses Stet's look, icons, dialog, tooltips, shortcuts, gestures and data_table. It leaves out toasts, which would pile up as the bell is rung, and menus, since choosing a sheet takes a form. It leaves out zoomable, since the view follows the bicycle. It also leaves out gestures.Taps, whose limits can't be set, and which misses a press that slipped.
