# Reviews

## 2027-01-08, after titles (95ee379)

**No bug found.** I drove the built site in Chromium, by mouse, touch and keyboard, from 320 to 1280 wide, and served from a subfolder too.

- **The rules,** against a solver of my own that tries everything. It agreed with the verdicts on about 500 random drafts. The 76 fair ones and 56 wild seabeds each had one answer, which hints reached from a muddle, and "Change this seabed" gave a fair draft of each. In 2,800 positions, 93 of them circular, the page listed just the crossings that were in a circle.
- **Titles.** I followed 34 odd ones from the box through the link, a saved game and a reload to Unfinished. They had markup, emoji, Hebrew, direction marks, control characters and runs of spaces. I also pasted 100,000 characters, used an input method, and left the box by a click, a drag, Tab, Undo, Start over, Play and Copy link.
- **Saving and addresses.** I tried one game under two titles in two tabs, full storage, a save that was cut short, a draft and a game from before titles, Back and Forward, double clicks, keys behind a dialog, and 20 odd or broken addresses.
- **The largest.** A draft of 42 legs and 32 rings, titled with 20 emoji, gave a link of 287 characters, which hints finished. The slowest of 151 wild seabeds opened in 2.4 seconds. Bodies in the corners of a grid 12 wide covered no name.

I tried no other browser, real phone or screen reader.

### For the owner to decide

None of these breaks SPEC.md or README.md, but each could hurt someone. The worst is first.

1. **"Change this seabed" can cost a maker the only draft, without a warning.** Draw a seabed and title it "High Tide". Finish seabed 1, choose "Change this seabed", and press the browser's Back. On returning to the workshop, Undo is disabled, and "High Tide" is saved nowhere. Start over and then a reload loses a draft too. Should the page ask first, or keep the draft that it replaced?
2. **A title that's still in the box is lost on a reload, Back or Forward.** That's easier to meet on a phone, where dragging a leg doesn't leave the box. Type "Drag" there, drag a leg, and tap Undo: the title goes, and the leg stays. With a mouse, the leg goes.
3. **A title that's one character too long has to be typed again,** since the box goes back to the draft's. If Copy link was the click that left the box, it copies the link with the earlier title, and "The link is copied." shows beside the refusal. On a phone, those two toasts can cover Play and Copy link.
4. **A damaged save looks like a new start.** With the last nine characters of the saved progress cut off, every game and tick was gone, and the page said nothing. The old text stays under "progress.unread", out of a player's reach. I found no way for the page to damage it.
5. **A title can be invisible.** A lone zero-width space (U+200B) is taken as a title, so the friend sees a blank name beside the seabed and in Unfinished, in place of "Homemade".
