# Reviews

## 2027-01-08, after titles (95ee379)

**No bug found.** I drove the built site in Chromium, by mouse, touch and keyboard, from 320 to 1280 wide, and served from a subfolder too.

- **The rules,** against a solver of my own that tries everything. It agreed with the verdicts on about 500 random drafts. The 76 fair ones and 56 wild seabeds each had one answer, which hints reached from a muddle, and "Change this seabed" gave a fair draft of each. In 2,800 positions, 93 of them circular, the page listed just the crossings that were in a circle.
- **Titles.** I followed 34 odd ones from the box through the link, a saved game and a reload to Unfinished. They had markup, emoji, Hebrew, direction marks, control characters and runs of spaces. I also pasted 100,000 characters, used an input method, and left the box by a click, a drag, Tab, Undo, Start over, Play and Copy link.
- **Saving and addresses.** I tried one game under two titles in two tabs, full storage, a save that was cut short, a draft and a game from before titles, Back and Forward, double clicks, keys behind a dialog, and 20 odd or broken addresses.
- **The largest.** A draft of 42 legs and 32 rings, titled with 20 emoji, gave a link of 287 characters, which hints finished. The slowest of 151 wild seabeds opened in 2.4 seconds. Bodies in the corners of a grid 12 wide covered no name.

I tried no other browser, real phone or screen reader.

### For the owner to decide

None of these breaks SPEC.md or README.md, but each could hurt someone. The worst is first.

1. **"Change this seabed" can cost a maker the only draft, without a warning.** Draw a seabed and title it "High Tide". Finish seabed 1, choose "Change this seabed", and press the browser's Back. On returning to the workshop, Undo is disabled, and "High Tide" is saved nowhere. Start over and then a reload loses a draft too. Should the page ask first, or keep the draft that it replaced?
2. **A title that's still in the box is lost on a reload, Back or Forward.** That's easier to meet on a phone, where dragging a leg doesn't leave the box. Type "Drag" there, drag a leg, and tap Undo: the title goes, and the leg stays. With a mouse, the leg goes.
3. **A title that's one character too long has to be typed again,** since the box goes back to the draft's. If Copy link was the click that left the box, it copies the link with the earlier title, and "The link is copied." shows beside the refusal. On a phone, those two toasts can cover Play and Copy link.
4. **A damaged save looks like a new start.** With the last nine characters of the saved progress cut off, every game and tick was gone, and the page said nothing. The old text stays under "progress.unread", out of a player's reach. I found no way for the page to damage it.
5. **A title can be invisible.** A lone zero-width space (U+200B) is taken as a title, so the friend sees a blank name beside the seabed and in Unfinished, in place of "Homemade".

## 2027-01-08, a second look (baab4ec)

**One bug found.** I looked where the review above didn't, again in the built site in Chromium.

- **What the page says and draws.** In 8,000 positions on 199 seabeds, I compared the hints' reasons, refusals, rings, tallies, shells and order of legs with rules of my own. All agreed. 114 of the seabeds were homemade, with three legs or more through one ring. In the workshop, 236 random edits were undone and redone exactly, and the dashed circles were right.
- **Two things at once.** I pressed Escape, Undo, Delete, H and Back during a drag. I also dragged with two fingers and while zoomed, ranked by keyboard, and left a seabed while it loaded.
- **Other surroundings.** I tried blocked storage, a lost connection, plain http, a page that Back restores from memory, a browser that quits or crashes, high contrast, reduced motion, and a phone on its side. Today's Tide had the right date in four time zones.
- **Older versions and more seeds.** I built the versions from before Unfinished and before the workshop, and 24 games saved by each came back as they were. Outside the browser, 3,700 wild seeds, including every day of 2027 to 2029, each gave a fair draft whose link opens.

I tried no other browser, real phone or screen reader.

### The bug

**On a phone, tapping Undo or Redo once too often presses "Change this seabed", which replaces the maker's draft and loses the replay.**

- **Input.** On a phone 390 wide, stand Pearl at B2 in the workshop, give it a leg to E5, and title the draft "High Tide". Finish seabed 1, Start over, and give D1 to Coral. Tap the middle of Undo three times, half a second apart, without moving the finger.
- **The right answer.** The third tap undoes a move, as a third click does at 1280 wide, or at worst does nothing. Redo still leads back to the replay, and the draft is untouched. README.md says that playing never changes the draft, and an earlier ticket (763f2e4) asked that one Undo too many not lose a replay.
- **What it did.** The second tap brought back the finished seabed, and "Change this seabed" appeared where Undo had been. The third opened the workshop, with seabed 1 saved in place of "High Tide". After the browser's Back, Redo was disabled in the game, Undo was disabled in the workshop, and "High Tide" was saved nowhere.

It's the same at 360, 412 and 430 wide, and with Redo: finish seabed 1, Undo twice, and tap Redo three times. An Undo in the workshop, before leaving it, is the only way back to the draft. So question 1 above can cost a draft even though the maker never meant to choose "Change this seabed".

### For the owner to decide

The five questions above are still open. These are new, and the worst is first.

1. **A browser that crashes forgets recent moves.** I placed 20 legs on seabed 12 in about 30 seconds, and crashed Chromium. In each of three tries, 4 came back, and the page said nothing. An ordinary quit kept all 20. `stet doc PAGES.saving` says that this kind of storage can lose a minute of saves. Is that acceptable?
2. **A connection that stalls keeps wild seabeds from opening.** With the page loaded and the server no longer answering, the Reef still said "The crabs are piling in…" after 25 seconds, when I stopped waiting. When the connection fails outright, the seabed opens in under a second.
3. **A finished seabed's ranking still seems to move.** On finished seabed 5, focus "Move Amber" and press Space, Down and Space. The ranking rightly stays, but the text for screen readers says "Dropped Amber, 2 of 4".
4. **Two looks, at sizes that README.md doesn't promise.** At 844 by 390, the names under "Untangled!" on seabed 12 run into each other. At 320 wide, the row with Hint and Start over makes the page scroll sideways.
