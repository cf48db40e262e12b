# Reviews

## 2027-01-08, after "Let me correct my spelling"

**No bug found.**

### What was tried

- **Whole weeks on the built page, in Chromium,** at 320, 760 and 1280 wide, with 80 corrections made at random
  moments. Each time the scene, the form and the save changed only in that spelling, and each finished handbook
  came back the same after a reload, pictures included. A week with 17 meanings of 40 characters listed them
  all, and a correction in it took under 0.2 s.
- **The rules alone:** 150 more weeks against the tests' separate notes, and 75 weeks of alike words (‘rain’,
  ‘Rain.’, ‘?’) in all three editions, corrected as they went.
- **Odd words and presses:** markup, Hebrew, emoji, control characters, line breaks and an unfinished input-method
  word. Double clicks, a held Enter, Escape, and drags that end outside the dialog or the mushroom.
- **Saved work:** two tabs correcting one meaning, Back to a tab with an open field, Start over while another tab
  is correcting, storage that's really full, and a save that's cut short.
- **Print,** to PDF, with a field open, in dark mode, and with a chapter of several pages.

### For the owner to decide

The first three follow README.md, but could hurt a player. Each begins with seed 11, and Odo being told that the
fork means ‘a rising flod’, so be wary.

1. **A slip can't be mended once you've also spelled it properly for that sign.** Tell Marta that the fork means
   ‘a rising flood’, so be wary, and then correct the slip to that. It's refused: “Two meanings of one sign have
   to differ.” The handbook lists both, as a contradiction. Should they be joinable?
2. **A correction can join two meanings for good, with no warning.** Tell Marta that the moon means ‘a rising
   tide’, so be wary. Correct the fork's to ‘a rising tide’, and then think again and make it ‘a rising flood’. The
   moon now means ‘a rising flood’ too, and they can't be parted. Correct it to ‘a coming storm’ and its button is
   gone, though the ticket says “as often as I like”. Should the page ask first?
3. **A curly apostrophe makes a different meaning from a straight one.** Tell Marta that the moon means
   `a friend's gift`, so be generous. Give Wren the fork and Tobias the island, and tell Hesper that the moon means
   `a friend’s gift`, so be generous. She objects, quoting what looks like the same phrase, and by 1 no correction
   can join them. Typing one and pasting the other would do it. Should the two apostrophes count as one?
4. **A save that can't be read is dropped without a word.** With a finished week's save cut to 5,000 characters,
   the page opens on a new tale. At the first move the old text goes to "mushroom-oracle.unread". Nothing in
   ordinary play was found to cause this. Should the page say so?

### Too small to call bugs

- The usual form counts an emoji such as 🌊 as two characters, and a correction counts it as one. So the form
  stops at 20 of them, and a correction takes 40. The longer meaning still works everywhere it was tried.
- At 320 by 568, pasting 660 characters into the field and pressing Enter turns it red, but the reason is below
  the edge of the window.
- A pasted right-to-left override (U+202E) in a meaning reverses the rest of the sentence that quotes it.
