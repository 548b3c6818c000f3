# Reviews

## 2027-01-08, at 0651e96

A throw is written (tick, angle, strength). Each bug was seen in Chromium, and touch was emulated.

### What I tried

- 54,000 drawn tapes, across all six courtyards. None had a doubled contact, a hard jolt without a contact,
  a way through a shut gate, a misplaced flag, a cause that couldn't be traced or a wrong preview.
- 96 throws on the built page, each taken back. The throws, marks, lines and bars came back exactly, and
  "Hide bounces" left out just the bounces, counted them rightly and left the save alone.
- Fourteen odd or damaged saves, full storage, two tabs, erasing during another tab's change, held keys,
  Back and reload, a list of 96 rows, and windows from 320 to 1280 wide, with and without stars.
- Not tried: hearing the sound, screen readers, a real phone, or another browser.

### Bugs, worst first

**1. After one failed save, a tab can stop saving for good, and lose later work without a word.**

- Input: open the game in two tabs. Fill the site's local storage, add a throw in the first tab, and dismiss
  "Your changes couldn't be saved on this device." Free the storage, and add a throw in Bell in the second
  tab. In the first, go to Gate, add (30, 45, 31) and (150, 12, 62), and reload.
- Right: Gate keeps its two throws and its star, since there was room for them. README.md says that tapes
  and scores are saved, and that tabs share them. It does keep them if the second tab adds nothing.
- Seen: the first tab shows Gate fed and starred, with no message, but saves nothing and never shows Bell's
  throw. After the reload, Gate is blank and has no star.

**2. On a phone, a tap on the picture can add a throw that nobody aimed.**

- Input: on a phone of 360 by 740, add (30, 45, 19), (180, 24, 43), (200, 54, 66) and (500, 35, 40) in Hoist,
  and press Take back. Before the replay feeds the pigeon, tap the picture 100 pixels from its left and 60
  from its top, with a finger that slips by one pixel.
- Right: the tap aims at 28° and 61%, and adds nothing, since only a drag adds a throw. That's what the same
  tap does nine seconds later.
- Seen: "Fed at 7.08 s" appears, the picture jumps up 46 pixels under the finger, and (500, -8, 55) is added.

**3. On a phone, the courtyards' tabs scroll sideways once stars are won, and can hide the current one.**

- Input: on a phone that's 360 wide, solve all six courtyards, stay in Hoist, and reload.
- Right: README.md and the ticket's case 7 say that nothing scrolls sideways on a phone.
- Seen: the tabs need 480 pixels and have 344, so they scroll. Hoist's is wholly off the screen, so no tab in
  view is selected. With only Hoist's star, as in case 7, they scroll by 8 pixels.

**4. Escape doesn't give up a drag along the timeline.**

- Input: with bug 2's first three throws in Hoist, press Take back, so that Moment reads 3.33 s. Drag the next
  ball along its lane to 8.67 s, press Escape, and let go.
- Right: Moment is back at 3.33 s. "How to play" calls this a drag, and lists Escape as "Give up a drag".
- Seen: Moment stays at 8.67 s and the tape stays paused there, so the taken-back throw's moment is gone.

**5. "Next courtyard" can do nothing after a best score was damaged.**

- Input: a save has Pillar's tape (30, 12, 65) with a best of 0, and sound scores for the other five. Wait
  for "Fed at 2.27 s", and press "Next courtyard".
- Right: the button goes to another courtyard, or isn't offered.
- Seen: nothing happens.

### For the owner to decide

- With bounces hidden, the flag often has no mark under it and no row in Contacts. That's README.md's open
  question, and it isn't rare: the first departure was a bounce for 53 of my 96 throws.
- While storage stays full, the notice doesn't come back once it's dismissed. Later throws look saved and
  aren't.
- A save that's cut short blanks all six courtyards, even those whose tapes are whole before the cut. The page
  says so and keeps the text in "progress.unread", but a player has no way to get it back.
- A best score that was damaged isn't won back by the tape that's still there. In bug 5's save, Pillar says
  "That's par" and has no star. Add (590, 0, 10) and take it back, and its best becomes 2, though one throw
  feeds the pigeon.
