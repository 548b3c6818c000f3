# Reviews

Of the bugs below, 4 and 5 are still open. The others have been fixed, and so have the pinch on the picture
and the notice that didn't come back. The owner has kept the flag on a hidden bounce.

## 2027-01-08, at 0651e96

A throw is written (tick, angle, strength). Each bug was seen in Chromium, and touch was emulated.

### What I tried

- 54,000 drawn tapes, across all six courtyards. None had a doubled contact, a hard jolt without a contact,
  a way through a shut gate, a misplaced flag, a cause that couldn't be traced or a wrong preview.
- 96 throws on the built page, each taken back. The throws, marks, lines and bars came back exactly, and
  "Hide bounces" left out just the bounces, counted them rightly and left the save alone.
- Fourteen odd or damaged saves, full storage, two tabs, erasing during another tab's change, held keys,
  Back and reload, a list of 96 rows, and windows from 320 to 1280 wide, with and without stars.
- Not tried: hearing the sound, screen readers, a real phone, or another browser.

### Bugs, worst first

**1. After one failed save, a tab can stop saving for good, and lose later work without a word.**

- Input: open the game in two tabs. Fill the site's local storage, add a throw in the first tab, and dismiss
  "Your changes couldn't be saved on this device." Free the storage, and add a throw in Bell in the second
  tab. In the first, go to Gate, add (30, 45, 31) and (150, 12, 62), and reload.
- Right: Gate keeps its two throws and its star, since there was room for them. README.md says that tapes
  and scores are saved, and that tabs share them. It does keep them if the second tab adds nothing.
- Seen: the first tab shows Gate fed and starred, with no message, but saves nothing and never shows Bell's
  throw. After the reload, Gate is blank and has no star.

**2. On a phone, a tap on the picture can add a throw that nobody aimed.**

- Input: on a phone of 360 by 740, add (30, 45, 19), (180, 24, 43), (200, 54, 66) and (500, 35, 40) in Hoist,
  and press Take back. Before the replay feeds the pigeon, tap the picture 100 pixels from its left and 60
  from its top, with a finger that slips by one pixel.
- Right: the tap aims at 28° and 61%, and adds nothing, since only a drag adds a throw. That's what the same
  tap does nine seconds later.
- Seen: "Fed at 7.08 s" appears, the picture jumps up 46 pixels under the finger, and (500, -8, 55) is added.

**3. On a phone, the courtyards' tabs scroll sideways once stars are won, and can hide the current one.**

- Input: on a phone that's 360 wide, solve all six courtyards, stay in Hoist, and reload.
- Right: README.md and the ticket's case 7 say that nothing scrolls sideways on a phone.
- Seen: the tabs need 480 pixels and have 344, so they scroll. Hoist's is wholly off the screen, so no tab in
  view is selected. With only Hoist's star, as in case 7, they scroll by 8 pixels.

**4. Escape doesn't give up a drag along the timeline.**

- Input: with bug 2's first three throws in Hoist, press Take back, so that Moment reads 3.33 s. Drag the next
  ball along its lane to 8.67 s, press Escape, and let go.
- Right: Moment is back at 3.33 s. "How to play" calls this a drag, and lists Escape as "Give up a drag".
- Seen: Moment stays at 8.67 s and the tape stays paused there, so the taken-back throw's moment is gone.

**5. "Next courtyard" can do nothing after a best score was damaged.**

- Input: a save has Pillar's tape (30, 12, 65) with a best of 0, and sound scores for the other five. Wait
  for "Fed at 2.27 s", and press "Next courtyard".
- Right: the button goes to another courtyard, or isn't offered.
- Seen: nothing happens.

### For the owner to decide

- With bounces hidden, the flag often has no mark under it and no row in Contacts. That's README.md's open
  question, and it isn't rare: the first departure was a bounce for 53 of my 96 throws.
- While storage stays full, the notice doesn't come back once it's dismissed. Later throws look saved and
  aren't.
- A save that's cut short blanks all six courtyards, even those whose tapes are whole before the cut. The page
  says so and keeps the text in "progress.unread", but a player has no way to get it back.
- A best score that was damaged isn't won back by the tape that's still there. In bug 5's save, Pillar says
  "That's par" and has no star. Add (590, 0, 10) and take it back, and its best becomes 2, though one throw
  feeds the pigeon.

## 2027-01-08, a second look, at 1ab0662

The code is the same as for the review above, so its five bugs are still open. I looked where it didn't. All
on the page was seen in Chromium, with touch and display settings emulated.

### What I tried

- A search of 48,000 tapes for the most rows, the most lines, the highest speed and the deepest overlap. It
  found 312 rows and 13 lines, and nothing sank a whole unit into anything solid, leaving the gate aside. On
  36,000 more, no line blamed the pigeon for a ball's change.
- A tape of 259 rows on the built page. Scrolling and the Tab key each reach every row, 13 lines fit 1280 by
  800, and the page's memory levels off over 120 rounds of taking back and adding.
- The notes that the sound starts. Hoist's solution plays each contact's once, and no spoiled one's.
- The keys with the focus on a tab, a dial, the switch, a button that has gone, or the question about erasing.
  Also Enter held on a button, blocked storage, and coming Back to a page after another tab changed its tape.
- Two fingers, slanting swipes, long presses, quick taps, and drags that start or end on a mark.
- High contrast, reduced motion, large text, a phone on its side, and windows from 320 by 256 to 2560 by 1300.
  Every button, dial, tab and mark has a name for a screen reader.
- Not tried: hearing the sound, a real screen reader, a real phone, or another browser.

### Bugs

**6. In a high-contrast theme, the timeline leaves out every repeated contact, and most of the bars.**

- Input: turn on a contrast theme, or emulate `forced-colors: active`, light or dark. In Hoist, add
  (30, 45, 19), (180, 24, 43) and (200, 54, 66).
- Right: the lanes show all 31 contacts, the flag, the playhead and three bars. SPEC.md says that the timeline
  shows every contact, and README.md that bars show when the fountain is on and the pigeon is fed.
- Seen: the 8 repeated contacts have no visible mark, so Ball 1 seems to touch nothing. The Fountain and Pigeon
  lanes are empty. The flag's pole and the playhead show only as gaps in what they cross. In the dark theme, a
  chosen line's words are black on dark blue, and its chain isn't highlighted. Contacts is still right.

### For the owner to decide

- Pinching the picture to zoom in adds a throw, and doesn't zoom. On a phone of 360 by 740, take back bug 6's
  third throw, and spread two fingers from the picture's middle. (200, -1, 39) is added and saved, and the
  taken-back throw is gone from the dials. A pinch on the dials turns them, and doesn't zoom either. Ignoring
  a second finger on the picture is deliberate, but a small picture invites a pinch.
- On that phone, Hint's "Take back 5 throws, and then ask again." covers the lower half of Take back for several
  seconds, and a tap there does nothing. That's with the full tape of the ticket's case 7.
- A run of quick presses on Take back counts as a double click, though Hint asks for several. Five clicks that
  the system counts as one run took back one throw, and five taps 0.2 s apart took back two.
- A drag along a lane doesn't follow the pointer if it starts on a mark, and a busy lane is mostly marks.
- Contacts stays scrolled down when the courtyard or the tape changes, so the new first departure's row can be
  out of view.
