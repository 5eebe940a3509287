# It Was a Puddle

You are a correction, on a bicycle. The lie left the bakery ten minutes ago, and the blueprint of the town has been redrawn wherever it was believed. The puddle is a pond, then a lake with a ferry, and by the suburbs it's a sea with a navy, or a kraken, or Atlantis. Ring your bell, and it folds down to actual size.

| To | Do this |
|-|-|
| Ride | Hold the arrow keys or W, A, S and D, or click or tap where you want to go |
| Ring the bell | Space |
| Be led to the next marvel, or toward smaller things | F, or T |
| Chase the lie | L |
| See the whole sheet | M |
| Zoom | + and -, the wheel or a pinch |
| List your revisions | R |
| Choose another rumor | N |

The bicycle keeps to the roads. If a key points off a ring road, toward a street or a path just round the bend, it makes for that turning. A guided ride ends facing the way that it was going, and being led to where you're standing doesn't turn you.

While F is leading to a standing marvel, another F leaves that ride as it is, until the title block names that marvel. At any other time, F leads on from the marvel that the title block names.

On the whole sheet, a press that strays less than 20 pixels leads where it was pressed, once you let go. A second press within 20 pixels of it, and within half a second of letting go, changes nothing. That goes for fingers too. Any press that strays 20 pixels is a drag, and leads to whatever is under it.

The four keys in the places of W, A, S and D steer on any layout, whatever they type. So on Colemak, Revisions has only its button.

Apart from steering and zooming, each key has a button too. There are 999 sheets, each with its own layout, and they take turns among three stories: a puddle, a molehill and a slightly large goose. The sheet is in the address, as in `?sheet=3`. A tab remembers each sheet's corrections through a reload, Back and Forward. If the browser won't store a correction, it still happens, and its remark ends "Not saved: a reload will lose this." The next ring that can save stores them all. Choosing a sheet in the dialog, or opening a new tab, lets the rumor out again.

Each time the bicycle comes to rest after riding, its spot goes in the address, as in `?sheet=1&at=-1234_567_90`. That's how far east and north of the bakery it is, and the way it faces, in degrees from east toward north. It adds nothing to the history, and carries no corrections. Opening the address starts the bicycle there, standing still and facing as it was. If the spot is on a path that this tab hasn't opened, it starts on the nearest road. With no spot, or one that can't be read, it starts at the bakery. So does choosing a sheet in the dialog, which takes the spot out of the address.

The lie is in town too, in white, on a penny-farthing. It waits by the largest marvel that's still standing, going by the figures as they're written. Among equals it takes the one that F reaches first from the bakery, and once none is standing it waits at the bakery. L leads to it, and closes the whole sheet. Stop within earshot and it calls out, once for each visit. Its call doesn't move the view, which keeps a place for it: at any stop within earshot, and always on the whole sheet. Correct its marvel and it gets away to the next largest, which borrows the detail that the old one's label named. Revisions says where it is and counts its escapes. All of that follows from the order of your corrections, so nothing more is saved.

The panels and dialogs grow with the browser's font size for as far as the window has room, and a small window never takes their letters below what they are at 16. So a setting of 24 gives about 22 at 1280 by 800, 20 at 1024 by 768, and 16 at 320 by 568.

If the device asks for reduced motion, the lie is simply at its new place, the marvels hold still, and a correction fades.

It's written in Stet, whose pages are experimental, and has only been tried in Chromium.

    stet run --watch                  # serves the page
    stet prove --thorough             # proves the claims
    stet test --thorough --scripts    # needs Chromium and Python
    stet release                      # writes the site to site/dist

## What the owner has decided

- Corrections last as long as the tab, so a later visit finds the rumor at full size.
- From a near standstill, a key that's over 25° off the road can turn the bicycle back to a turning just behind it. That stays.
- The page test is guard enough against a timer.
- Tests are enough for movement and drawing.

## Known limits

The owner has settled these, and they stay as they are.

- A finished sheet draws back to the whole sheet whenever it's opened. M brings the close view back.
- Back drops a correction that couldn't be saved, as a reload does. Any later remark replaces the warning.
- A sheet number that's refused just leaves its button gray.
- Shortcuts go by the letter that's typed, so on a Russian layout the key marked F does nothing.
- Ring needn't answer a second finger while the first is on the drawing.

These bugs are still there. REVIEWS.md has their inputs.

- In a low window, the opening words can hide a bicycle that starts behind a sea, until you've ridden away.
- On a device with none of the narrow faces in style.css, a small window's title block can cut off "CORRECTED", as at 568 by 320.
- With forced colors, a blank bar lies over the drawing, above the bell.

## The rules that it keeps

The proofs are about calls that return, and all but three are about the code in site/src/rules. No proof covers what's drawn, or where the steering takes the bicycle. "Checked by the compiler" means that no other code on the page can make a certain call. It doesn't say when the allowed code runs, or that it passes the right values.

A marvel is an exaggeration, and it's standing until it's corrected. Its plot is the ground that it takes up, and a ring road goes round that. Roads are short straight pieces that meet at corners.

**Each exaggeration grows out of the one before it.**
- Proved: it's over half as large again as its source, both in its stated size and in its plot's radius, and it has all of its source's details and one more.
- Tested: its picture has every one of those details, in the same place and larger, and a dashed outline of each size that it grew from.

**Riding toward smaller things finds the truth.**
- Proved: there's a street from every exaggeration to its smaller source, and nothing is as small as the truth.
- Tested: on all 999 sheets, the truth is the only place with nothing smaller next to it. A page test rides back from the sea.

**Every street stays reachable.**
- Proved: in every ride, each street and ring road in the plan is a road, and there's a way from any corner of the roads to any other. Nothing that a rider does removes a road or moves a corner, and the bicycle is always going from one corner to another that's joined to it.
- Checked at run time: paving panics if a corner isn't where the plan puts it. All 999 sheets are tested, with every path opened.
- Tested on all 999 sheets: no marvel's ground covers a road, and the arrow keys turn into every street from a standing start up to 30° round the ring road, on either side.
- Tested on some sheets: no house stands on a road, guided rides arrive, the keys turn into each street at speed, ride its length and go round each ring road, and the bicycle never runs off the end of its road.
- Tested on generated rides, with frames from 1 to 256 milliseconds long: a guided ride ends facing as it did a moment before. Being led to the stop that you're at is tested on all 999 sheets.

**A second F never undoes the first.**
- Proved: while a ride remembers that F is leading to a standing marvel, another F changes nothing. It only remembers that during a guided ride, and forgets it at any other steering. While there's a next marvel, F always leaves a guided ride under way.
- Only tested, on generated rides: that it remembers the marvel which F chose, until the title block names it.

**There's no timer, and ringing is optional.**
- Proved: neither steering nor the passing of time changes a ride's town, its roads or its corrections.
- Proved: drawing a frame never starts the ride again.
- Checked by the compiler: a ride is only started by the code for loading the page, choosing a sheet, or going Back or Forward. Neither of the page's two timed waits starts one. Only the code for the keys and the buttons rings the bell, and drawing a frame never steers or rings.
- A new timer could still call that code, and only the tests would notice.
- Tested: the page is unchanged after half an hour in view and a day in a hidden tab, and can still be ridden. The same moves give the same ride, however late they're made, if the frames come at the same pace. Every marvel can be visited without ringing.

**The bell corrects the nearby marvels.**
- Proved: it corrects just the marvels that are in earshot, never undoes a correction, and never corrects the truth. Earshot reaches at least 58 beyond a marvel's edge and at most 154, where a house is about 24 across. The first of those supposes that the bicycle's position is finite.
- Tested: it sounds once for each ring, unless it's muted. What it sounds like isn't tested.
- Only tested: measuring the distance to that edge, and that earshot grows toward the suburbs.

**A corrected marvel leaves a note, and a faint outline to ride through.**
- Proved: a path goes round the middle of every corrected marvel, each of its streets leads to that, and they all stay open. In the list of revisions, each has its own marvel's note, and keeps its number.
- Tested on all 999 sheets: the arrow keys take every path, inward and outward.
- Tested by sampling the canvas's pixels, for all 20 marvels on one sheet of each story: the faint outlines of the marvel and its details, the dashed paths, the truth in the middle, and pencil in the note.
- Tested on three marvels of the puddle and one of each other story: the words and the number that are written on the canvas.

**The lie is always at the largest marvel still standing. You can always ride to it, and only your bell moves it.**
- Proved: in every ride, resumed or not, the lie's marvel is standing. No standing marvel is larger, nor as large and earlier in the story. It's at the bakery just when none is standing.
- Only tested, on all 999 sheets: that the sizes which it compares are the figures as written, so that those written alike tie.
- Proved: steering and the passing of time leave it where it is, and so does a ring that doesn't correct its marvel. The compiler checks that only ringing and resuming call the code that moves it.
- Proved: a correction adds one escape if it's of the lie's marvel and another is standing, and otherwise adds none. No marvel lends twice or borrows twice.
- Proved, as above: its marvel's ring road can be reached from any corner. That L gets there is tested on some sheets, at all 21 of its places.
- Only tested: that one ring takes its marvels by revision number, that a resumed ride has the same escapes, and what the remark, Revisions and the stamp say.
- Only tested: it calls once for each visit, waits for a ring's remark, and is silent for half an hour after. A visit lasts until you leave earshot.
- Tested at the Goose Emperor in ten windows, close up and on the whole sheet: the view is the same during its call and after it.
- Tested on some sheets: it's seen to ride off along the roads, half as fast again as you could there, and arrives even if you ring on the way. It also rides to the bakery, though that's no escape.

**Whatever the lie has brought, you can read the words at each stop, and see and tap every marvel on the whole sheet.**
- A borrowed detail is just what the label named. It's sized to its new plot, and goes where it hides least. What one goose wore, the next one wears.
- Tested for every detail on every marvel that could borrow it, by boxes round their lines: it changes nothing else, it's at least a quarter of the plot's radius across or high, and it hides at most 15% of the labeled piece and 80% of any other. A few stand behind their marvel, and are only tested to stick out.
- Tested on all 999 sheets in ten windows, at each of the lie's stops, with the sheets taking turns at the loans: the words have their places, and the lie, the loan and the labeled piece are inside the border and clear of the panels and the call. The lie is clear of the words and the bicycle. Leaving out a street's name under it isn't tested.
- Tested by test/chase.py, on one sheet of each story in three windows: the words that Chromium draws are whole at every stop of a chase.
- Tested on all 999 whole sheets in ten windows: every marvel fits with any loan. The lie shows at any of its places, isn't under the stamp, and covers no marvel's middle. To keep off one, it may step up to 12 pixels from its ring road.
- Tested on 30 sheets: at its stops, the lie is larger on the screen at each stage.
- Tested by sampling pixels, on a few marvels: the lie is drawn, a loan is drawn and leaves an outline, and reduced motion does what it should.

**Corrections last as long as the tab, unless their sheet is chosen afresh.**
- Proved: a ride that's resumed from a saved list of corrections has just those marvels corrected.
- Checked by the compiler: only the code for ringing writes that list, and only the code for choosing a sheet removes it.
- Only tested: that the whole list is written and read back, in order and for the right sheet, through reloads, Back and Forward.
- Only tested: a ring warns just when it has corrected something that couldn't be stored, and the warning fits in a range of windows.

**An address never makes a correction, and never loses one that the tab has saved.**
- Proved: moving the bicycle to an address's spot changes no correction, whatever the spot is. The bicycle is left on a road and standing still.
- Only tested: that opening an address picks up all that the tab has saved. That matters because the next ring replaces the saved list.
- Tested by test/history.py: a page that Chromium froze picks up what its tab saved in the meantime. Like a reload, that drops any correction that couldn't be stored.

**The address keeps your place, and one Back leaves the sheet however much you ride.**
- Checked by the compiler: only the code for choosing a sheet adds to the history through the router. test/history.py counts the entries.
- Proved: a spot's three numbers are read back just as they were written.
- Only tested: that those numbers put the bicycle back where it was. Where F, T or L stops, on all 999 sheets, it's at exactly that place and faces the same way to within a degree. Anywhere else, on generated rides, it's within 1.5, where a road is 18 wide.
- Only tested: when the address is written, that the page starts from it, and that the view is there from the first frame. Which way the bicycle is drawn was only checked by eye.
- Tested on all 999 sheets in ten windows, and by test/reload.py on one sheet of each story in four: at every stop, the label and the figure are whole under the opening words, and during the call. In a window that's 320 high, the view can be so far back that a cyclist hides most of a detail, until the opening words go.

**The page can be read and used.**
- Proved: the scale is rounded to the nearest whole number, and only a finger or the main button starts a click or a drag on the drawing.
- Proved: the keys in the places of W, A, S and D are never tried as shortcuts, unless Ctrl, Alt or Meta is held. That they steer is only tested, on Colemak's S by test/keyboard.py.
- Tested: each key does what its button does, the keys zoom as far as the wheel, and letting go of a key doesn't cancel a guided ride.
- Tested on one sheet, in a range of windows from 320 by 568 up, either way round: the panels don't overlap, and don't hide a bicycle that has been ridden to an enormity.
- Tested by test/panels.py, at font sizes from 16 to 24 in 88 such windows, with a narrow face and a wide one: the buttons are whole, no panels overlap, and no letters are smaller than at 16. The windows take turns at the stops of each story. At 24, a dialog's buttons can all be scrolled to.

**When you're led to a marvel, you can read its label and its size.**
- Where F or T stops, the view draws back if it must, to show the marvel's newest detail, its dimension line and its note. The label and the figure move to the nearest clear place. The truth at the bakery is treated the same way.
- Where F, T or L stops, the label and the figure are whole at any zoom. A view that you've zoomed only makes room if they'd have no place. Once you've zoomed out, a marvel that you ride past is treated like any other, until you stop beside it.
- A label keeps off the detail that it names, wherever there's room. That's tested on all 999 sheets, in the layouts below.
- Any other marvel's label or figure is whole or left out. Its figure is also left out within 20 pixels of the label of the marvel that you're beside, which is tested at all the stops below, and on the way to them on 30 sheets. Its note can run off the screen, and is only left out where it would cover the words of the marvel that you're beside, the lie, or the details at the lie's stop.
- Tested on all 999 sheets, at every stop, in ten windows from 320 by 568 up, with no marvel corrected and with all of them: the label and the figure have a place inside the border, clear of the panels, the remark, the bicycle, the notes and each other. This supposes wide letters, tries taller panels too in the smallest windows, and doesn't draw them.
- Tested at the same stops, with the sheets taking turns at nine zooms from the farthest to the nearest: the label and the figure still have such a place.
- Tested by test/labels.py, on one sheet of each story in five windows: the words that Chromium draws there are whole and at full size, and the label's leader ends in view. test/large_letters.py does the same in four windows with the font size at 24.
- Tested on one marvel: an erased figure is faint, and no house shows through it.

**The whole sheet shows every marvel, and any of them can be tapped.**
- Tested on all 999 sheets, in ten windows from 320 by 568 up: each marvel, with its top and its ring road, is inside the border and clear of the panels, the buttons and the lie's call. The stamp may lie over it, unless that would hide the lie, and a lighthouse's or an airfield's beam may sweep under a panel.
- Tested on one sheet of each story: the page draws with that view, and the pixel at each marvel's middle leads to it. A click that slips, or a double-click, leads to the ground that was first pressed, by mouse or by finger.
- In this view a low window's title block keeps only its figures, and a phone's bicycle is drawn smaller.

## Where things are

In site/src:

- **rules/** has the spread of the story, the town, its roads, the bicycle and its spot, the lie and the ride.
- **stories/** has the words of the three rumors.
- **art/** turns those into sketches, which are plain values, and finds a place for a borrowed detail.
- **paint/** puts sketches on the canvas, and finds room among the panels for the view and the words. Words go through a port, so that tests can read them.
- The files beside them are the page's state and views.

The scripts in test/ drive Chromium themselves, and need Python. A page test can't press a key of another layout, change the font size or return to a frozen page, and its page measures the panels without their capital letters.

The page uses Stet's look, icons, dialog, tooltips, shortcuts, gestures and data_table. It leaves out toasts, since a bell gets rung over and over, and one line that's replaced doesn't pile up over the drawing. It leaves out menus, since choosing a sheet takes a form. The view follows the bicycle, so it zooms by gestures, and not by zoomable. It tells a double-click itself, and not by gestures.Taps, whose limits can't be set and which only hears of a press that didn't slip.
