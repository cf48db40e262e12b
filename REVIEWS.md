# Reviews

## 2027-01-08, a second look

**Two bugs found.** Both were seen on the built page in headless Chromium, with touch emulated, and not on a real
phone. Both begin from the save `{"seed":11,"moves":[],"edition":"third"}`.

### Bugs

1. **On a touch screen, a double tap on “Go on” can answer a hearing that you haven't seen, for good.**
   - **Input:** a touch screen of 390 by 844, at a pixel ratio of 3. Tell Odo that the fork means ‘a coming storm’,
     Marta that the moon means ‘plenty to share’, and Wren that the fork means ‘an open door’. Play on as in the
     ticket's case 2, from Tobias to Aldous, and watch Odo's reading at home on Wednesday. Scroll just far enough to
     show “Go on”, and tap it twice, 0.18 s apart. In a script, send the second tap without waiting for the page.
   - **Right answer:** the hearing opens, and waits. That's what a double click with a mouse gives, however slow the
     machine. README.md says that going on brings the two to your hut, and that only an answer ends the hearing.
   - **What it did:** “You uphold Odo, and declare that a fork means ‘a coming storm’, so one must be wary.” Both taps
     were made before the hearing was drawn. The ruling is saved, and only Start over gets rid of it.
   - **How often:** 8 tries of 8, two at full speed and six with the CPU slowed 2 or 4 times. On a touch screen of
     1280 by 800 at a ratio of 1, it sent them away in all six slowed tries, and was right at full speed.
2. **If the browser's graphics restart, the mushroom vanishes, and villagers name signs on an empty board.**
   - **Input:** make the same three readings on Monday, and sleep on it. With Tobias at the door, restart the graphics
     with the DevTools command `Browser.crashGpuProcess`, which stands in for a driver's reset. The page stays
     open, and the browser restores its canvases. Then slice the mushroom.
   - **Right answer:** the mushroom is shown, with its fork. SPEC.md says “Every feature a villager names is really
     present in the drawn stain.”
   - **What it did:** Wren says “That’s a fork!”, and her pointer circles nothing. There's no mushroom or board, and
     Tobias has no face. The page still asks you to circle “one of the dark shapes”, and takes a reading. It stays so
     until the next scene or a reload, and nothing says to reload.
   - **In a finished handbook,** the same restart left all 24 pictures blank, and it printed without them.

### What else was tried

- **Saves that older pages really made.** Ten random weeks were played on builds of b7d582a, 035fb05 and 650d9ad,
  and each move's save was opened in today's page. With the last two, every scene read the same. With the first,
  9 scenes of 183 didn't. The 8 that I read were objections and a dissent that a later ticket had reworded.
- **Circling:** 240 taps and loops, by finger and mouse, at five sizes and after turning the screen. Some went round
  twice, backward, or not quite all the way. Each picked the right sign.
- **A whole week by touch,** and double taps on “Pronounce it”, on the answers and on the other ways onward.
- **The browser's settings:** a whole week with storage blocked, which warns that it can't save, and single scenes
  with large type and with high contrast.
- **Quitting the browser,** which lost nothing, and **printing the handbook so far,** which has all of its chapters.

### For the owner to decide

The four questions below are still open, and there's one more.

- **A crash of the browser can lose the latest moves,** though README.md says that it saves after each one. Eight
  moves were made over 25 seconds, and then `Browser.crash` was sent. All eight were gone when it was opened again.
  Stet's guide puts the loss at up to a minute. Should the tale outlast that, or README.md mention it?

### Too small to call bugs

- The handbook so far prints its Close button. If it's open over the finished handbook, it's printed in its place,
  with a blank last page.

## 2027-01-08, after "Let me correct my spelling"

**No bug found.**

### What was tried

- **Whole weeks on the built page, in Chromium,** at 320, 760 and 1280 wide, with 80 corrections made at random
  moments. Each time the scene, the form and the save changed only in that spelling, and each finished handbook
  came back the same after a reload, pictures included. A week with 17 meanings of 40 characters listed them
  all, and a correction in it took under 0.2 s.
- **The rules alone:** 150 more weeks against the tests' separate notes, and 75 weeks of alike words (‘rain’,
  ‘Rain.’, ‘?’) in all three editions, corrected as they went.
- **Odd words and presses:** markup, Hebrew, emoji, control characters, line breaks and an unfinished input-method
  word. Double clicks, a held Enter, Escape, and drags that end outside the dialog or the mushroom.
- **Saved work:** two tabs correcting one meaning, Back to a tab with an open field, Start over while another tab
  is correcting, storage that's really full, and a save that's cut short.
- **Print,** to PDF, with a field open, in dark mode, and with a chapter of several pages.

### For the owner to decide

The first three follow README.md, but could hurt a player. Each begins with seed 11, and Odo being told that the
fork means ‘a rising flod’, so be wary.

1. **A slip can't be mended once you've also spelled it properly for that sign.** Tell Marta that the fork means
   ‘a rising flood’, so be wary, and then correct the slip to that. It's refused: “Two meanings of one sign have
   to differ.” The handbook lists both, as a contradiction. Should they be joinable?
2. **A correction can join two meanings for good, with no warning.** Tell Marta that the moon means ‘a rising
   tide’, so be wary. Correct the fork's to ‘a rising tide’, and then think again and make it ‘a rising flood’. The
   moon now means ‘a rising flood’ too, and they can't be parted. Correct it to ‘a coming storm’ and its button is
   gone, though the ticket says “as often as I like”. Should the page ask first?
3. **A curly apostrophe makes a different meaning from a straight one.** Tell Marta that the moon means
   `a friend's gift`, so be generous. Give Wren the fork and Tobias the island, and tell Hesper that the moon means
   `a friend’s gift`, so be generous. She objects, quoting what looks like the same phrase, and by 1 no correction
   can join them. Typing one and pasting the other would do it. Should the two apostrophes count as one?
4. **A save that can't be read is dropped without a word.** With a finished week's save cut to 5,000 characters,
   the page opens on a new tale. At the first move the old text goes to "mushroom-oracle.unread". Nothing in
   ordinary play was found to cause this. Should the page say so?

### Too small to call bugs

- The usual form counts an emoji such as 🌊 as two characters, and a correction counts it as one. So the form
  stops at 20 of them, and a correction takes 40. The longer meaning still works everywhere it was tried.
- At 320 by 568, pasting 660 characters into the field and pressing Enter turns it red, but the reason is below
  the edge of the window.
- A pasted right-to-left override (U+202E) in a meaning reverses the rest of the sentence that quotes it.
