# Whose Leg Is That

This is a logic puzzle in a web page. Spider crabs have piled into one patch of seabed, and only their bodies and feet are shown. You give every foot back to its owner, rank the crabs by height, and watch them stilt apart. You can also make a seabed of your own, and send it to a friend as a link.

## Run it and play

With Stet installed, run this in the project's folder.

    stet run

Then open http://127.0.0.1:8080/?seabed=1. The numbers on a shell are the lengths of that crab's legs, and a ring has the color of the crab that passes on top there. These moves finish the first seabed.

1. Choose Coral, the red crab at D3, and then the feet at D1, A3, G3 and D7.
2. Choose Sky, the blue crab at C5, and then the feet at C1, G1, F5 and E7.
3. The ring at D6 is blue, so Sky is the taller. Under "Tallest first", press the arrow beside Sky.

The page says "Every leg is accounted for.", and the crabs walk away. If you get stuck on a later seabed, Hint explains a move, and makes it if you press again. The Seabeds button leads to a tour of twelve seabeds, to a new one each day, and to random "wild" ones at three depths. Your games are saved in the browser.

## Make and share a seabed

In the workshop you draw the answer, and the page says whether it makes a fair puzzle.

1. Choose Seabeds, and then "Make a seabed".
2. Choose Pearl, then B2 to stand it there, and then E5 to give it a leg.
3. Choose Kelp, then F2, and then C5.
4. Choose Ring, and then D4, where the legs cross. The workshop says "It's fair. No hint needs heights."
5. Type "High Tide" in the Title box. Then choose Play to try it, or Copy link to share it.

The link holds the whole seabed, so it works for anyone who can reach the page. To put the page where friends can, run `stet release` and serve site/dist from any folder of a site.

## What's proved

`stet prove` proves these for every input. They're about the rules behind the page, and none says that the page always answers, or never stops with an error.

**Legs and rings**

- No foot has two owners, no crab has more legs of a length than it lists, and the ranking has each crab once.
- Every leg runs straight from its crab to a foot, over no other body or foot. Its length is the fewest steps between its ends.
- Such a leg is never refused while the crab has that length to spare. Any other is refused with a true reason, and no leg or rank changes.
- A ring is uncrossed exactly when its crab crosses no other there. Once crossed, it's right if that crab is ranked above all that it crosses there, and is otherwise upside down.
- A seabed counts as solved exactly when every foot is owned, every list is matched and every ring is right.
- The board is handed each leg once, with a taller crab's over a shorter one's. Each leg fills one number of its length on its crab's list.
- Every circle that's found is made of the player's crossings at rings, and no ranking could satisfy it. Every such crossing that's part of a circle is in one that's found.

**Answers and hints**

- Each of the solver's steps is forced, and an answer that it finds is the only one, in its legs and in its ranking. So each seabed that the generator gives has exactly one answer.
- The move that a hint names is true of the answer, and is never out of date. Following it makes that move and nothing else.

**Moves**

- No move changes the seabed. For Undo and Redo, that rests on a check of every call.
- Choosing a crab or a foot, or dropping a leg, changes only the chosen foot, and can give it only to the chosen crab. Asking for a leg costs no other crab a leg, unless the crab that asked gets that foot.
- On an unfinished seabed, a leg that keeps the rules is placed, whether the crab is chosen first, the foot is, or the leg is dragged. One that breaks them gets the same reason all three ways, and unless it was dragged, what was chosen stays chosen.
- There too, choosing an owned foot lifts its leg, unless another crab is chosen. Moving a crab in the ranking puts it at that place, keeps the rest in order, and changes no leg.
- A finished seabed ignores every move but Undo, Redo and Start over, and doesn't block Redo. Start over clears the legs and resets the ranking. One Undo takes back a change that's just been made.

**Saved games**

- A saved game comes back with the same legs and ranking. Saving or renaming it changes no other game, renaming changes only its title, and a solved seabed stays ticked.
- Unfinished lists only wild and homemade seabeds that have a saved leg and were never solved. Each is there once, with its saved title and number of legs.
- Saving a game makes it the most recent. Unfinished has six at most, the most recent first, and leaves one out only for six that are at least as recent.

**The workshop**

- A draft always keeps the rules of drawing: the grid's size, the legs' number, length and line, the room round each body, and a crossing under each ring. Its title never has more than 20 characters.
- An edit to the drawing is refused exactly when it would break one of those rules, and the reason is one that it would break. Otherwise it does what it says, and leaves the title alone. Lifting a leg or removing a crab takes only the rings whose crossings went.
- Setting the title keeps what was typed, less the spaces at its ends, and changes nothing else in the draft. While the box's text fits, that's the title that Play and Copy link are handed.
- Every move first sets a title in the box that fits, as a step of its own for Undo. Text that doesn't fit is never set, and no edit to the drawing takes it from the box. Undo, Redo and Start over leave the draft's title there.
- Beyond setting that title, a refused edit changes nothing. One Undo takes back an edit that's just been made, Start over, or "Change this seabed".
- "Change this seabed" costs the draft no crab, leg, ring, rank or title, unless it comes with an agreement to lose that very draft. With one, it always goes ahead.
- What's drawn is an answer to the seabed that's made from it, and a draft that's called fair has no other.
- The verdict asks for two crabs and their legs exactly when they're lacking. The feet that it marks include every one that could be another crab's, and two crabs that it says could go either way really could.

**Links**

- Each seabed has a name of its own, in its address and for its saved game. An address reads back as that name, and for a homemade seabed, as the very title that it was given, or none.
- Whatever a link holds, a homemade seabed that opens has exactly one answer, has two crabs or more with a leg each, and keeps the rules of drawing. Neither it nor its title can be spelled in two ways.
- If a fair draft's link opens, it can be finished only with the legs and ranking that were drawn. With any title, a link is under 300 characters after the site's address. Both rest on the check of each link, below.

## What's checked as it runs

- `Seabed.of` is the only way to make a seabed. It's proved to refuse just two things on one spot, anything off the grid, a crab with two bodies, feet that don't add up, and a grid wider than 26.
- The solver has the judge confirm each answer. The build solves each seabed of the tour, and stops if it can't, so each has exactly one answer.
- Undo and Redo panic if they'd change the seabed, since no claim can name what extra/undo holds.
- Each link that the workshop gives is read back, compared with its seabed, and checked to be short enough.

## What's only tested

`stet test` runs these tests, some of which need Chromium.

- **The page.** Everything that it draws and says is only tested, including the wording of hints and refusals, the arrows, the walk and a phone's layout. So is which move each click, drag, touch and key asks for.
- **Answers.** A separate solver, with its own rules, tries everything to check the judge's idea of an answer. It's run on the tour, on generated seabeds, on random drafts and on mangled links.
- **Hints and wild seabeds.** Tests show that there's always a hint, that its reason is right, and that heights settle some feet. They also show that the generator finishes, that its seabed reaches the page, and that answers keep the rules of drawing, so that they can be changed.
- **Undo.** Going back more than one step, Redo, and how long the history lasts are only tested, partly against a plain list over long random games.
- **Saving.** The trip through storage and the address bar is tested with two tabs, missed saves, full storage and older versions' saves. So are when a game is recorded and under which title, and that games and the draft leave each other alone.
- **The verdict.** Tests show that it marks only feet that hints can't settle, calls a draft fair whenever hints can finish it, and ignores the title. They also cover the order of the last three verdicts, and the count of hints.
- **The title's box.** Tests show that only its length gets a title refused, and that Enter, leaving the box, a reload, and leaving or hiding the page each set it. They also show that Play and Copy link use it, or are disabled.
- **Replacing a draft.** Tests show that the page asks just when it should, and that only "Replace it" agrees.
- **Links.** Tests show that a fair draft's link opens, is the same however it was drawn, needs no escapes, and is broken wherever it's cut short. They pin some addresses, so that later versions lead to the same crabs.

## The rules

### These must always hold

1. Each foot belongs to one crab, and each crab's legs match the list on its shell exactly.
2. Legs cross at each ring, and the ring has the color of the crab on top.
3. A taller crab passes over a shorter one at every crossing, whether or not it has a ring.
4. Any circular ranking is shown with the crossings that cause it.
5. Each seabed that opens has one answer, including the ranking, and takes no guess. For a link from the workshop, it's the one that the maker drew.
6. A hint is always true, and no move changes the seabed.
7. A leg or an edit that breaks a rule is refused with its reason, changes nothing, and leaves nothing to undo.
8. While a crab is chosen, choosing a foot never costs another crab a leg unless the chosen crab gets that foot.
9. Every game, tick and draft that any version saved comes back as it was, and every address goes on leading to the same crabs.
10. Editing the draft changes no saved game and no link's seabed, and playing never changes the draft.
11. A draft is replaced by another seabed only if the maker agreed, or nothing is lost.

### Playing

- A leg runs along a row, a column or a diagonal, where a diagonal step counts as one. It never passes over a body or another foot.
- No two bodies, feet or rings share a spot, each crab has one body, and there are as many feet as listed legs.
- A leg is placed by choosing a crab and a foot, in either order, or by dragging from the crab to the foot. The ranking can be dragged into order too.
- A chosen crab takes another's foot if it can. If it can't, it stays chosen, and a click, a touch or a key gets the same reason as a drag.
- Choosing one of the chosen crab's own feet lifts that leg. With no crab chosen, choosing any owned foot lifts its leg.
- From the tour's fourth seabed on, and in the Reef and the Trench, the hints need heights to settle some of the feet.
- Finishing a seabed starts the walk. Next seabed never takes the focus by itself, so the key that made the last move can't skip the walk.
- A finished seabed takes no move but Undo, Redo and Start over. Until it's unfinished again, its ranking offers no way to lift a crab, and announces no move.

### Undo, keys and tabs, in play and in the workshop

- Each move or edit is one step for Undo, and Redo works whenever there's something to redo, by button and by key. Start over doesn't ask first, and can be undone. The history lasts until a reload, or until the seabed or the workshop is left.
- A held key counts as one press, except that the keys for Undo and Redo repeat. Two separate presses of H show a hint and then make its move, however quickly they come.
- Tabs share each seabed's game, and the one draft. A tab that's behind catches up, and loses its history. If it only finds out as it makes a move or sets a title, it drops that move or title.

### Addresses and links

- The address always names the seabed on the page, or the workshop, which is at `?workshop`. A visit that names neither, or a broken link, begins at the tour's first unsolved seabed, or at its first if all are solved.
- A homemade link holds the whole seabed and its title, in under 300 characters after the site's address, and needs nothing saved. It holds only what a player sees, so drafts that look the same and have the same title have the same link.
- It opens with its own title, whatever is saved, and a caption such as "Homemade, 2 crabs". With no title, it's "Homemade", with the caption "2 crabs". It starts with no leg placed and plays like any seabed, and Next seabed leads to the Reef.
- A link is broken if it's cut short, breaks the limits, holds an unfair seabed, or spells its seabed or title in any way but the workshop's.

### Unfinished games

- The Seabeds dialog has a section headed Unfinished, unless there's nothing to list. It lists the wild, daily and homemade seabeds whose saved game has a leg, and which have never been solved.
- It shows the six that changed most recently, the latest first, even after a reload. The others keep their games, and come in as room is made. Games that were saved before the page kept an order come last, in a steady order.
- A change to the ranking counts as a change, and so do Undo and Redo. Opening a seabed doesn't, even under a new title.
- Each entry gives the depth and number, or a homemade seabed's title and caption, and how many legs are placed. Choosing it opens that game, with that title.
- A seabed has one saved game, whatever it's called. Its entry has the title, or lack of one, under which it was last opened or played.
- The dialog opens without a wait, however many games are saved.

### Drawing

- The grid is 7 to 12 wide, and grows and shrinks at the right and bottom, but never so as to cut something off. At first, and after Start over, it's empty, 9 wide and untitled.
- Any of the seven crabs may have up to six legs, 2 to 7 steps long, and its list follows its legs. A new crab is ranked shortest, and a removed one takes its legs along.
- Legs and spots keep the rules of play. Also, no body or foot stands in the eight spots around a body, and no ring in the four of those that share its row or column.
- A ring goes only where legs cross. It always has the color of the tallest crab there, and goes when the crossing does.
- A leg can also be dragged from its body, and dashed circles show where the chosen thing could go. Choosing the crab's own foot, or a ring with Ring, takes it away. A crab can't take another's foot until that's lifted.
- A mouse, a finger or the keyboard can do it all. On the grid, the arrows move, Enter or Space chooses, and Delete removes.

After each edit, without a wait, the workshop gives the first of these verdicts that applies. Only a fair draft offers Play and Copy link.

1. It needs two crabs, and a leg on every crab.
2. Hints couldn't settle some feet. All of those are marked.
3. The rings leave the ranking open. It names two crabs that could go either way.
4. It's fair. It says how many hints, followed from the start, need heights. Those are the hints that rule out a leg by a circle, and not those that only put the ranking in order.

### Titles

- A title is one line of up to 20 characters, in any language, and has no bearing on the verdict. Spaces of any kind at its ends are dropped before it's counted, and the rest is kept as it was typed.
- Characters are counted as Unicode code points, since counting by looks couldn't keep a link short. So W, ä, 蟹 and 🦀 are one each, a separate accent or vowel sign is one more, a flag is two, and a joined emoji is several.
- The text in the box is set, as one edit, by Enter, leaving the box, a reload, hiding the tab or leaving the workshop, and before any other move. Play and Copy link always have the title that's in the box.
- Text that's too long stays in the box, with the reason beside it. Meanwhile Play and Copy link are disabled, no link is shown, the draft keeps its title, and drawing goes on. Undo, Redo, Start over, a reload and leaving the workshop do their usual work, and put the draft's title back in the box.
- Another tab's edit leaves what's being typed. While the box has the focus, letters choose no tool, and the keys for Undo and Redo work on its text.
- A title is shown as plain text, in its own direction and with all its inner spaces.

### Changing a finished seabed

- A seabed offers "Change this seabed" just while it's finished, and so not after Start over. That opens the workshop with its answer as the draft, and with its title if it's homemade, or else with none. One Undo brings back the earlier draft.
- It asks first, unless the latest saved draft, from any tab, has no crab and no title, or is already that seabed with the same title, however it was drawn.
- The question gives the draft's title, if any, and offers "Keep my draft", which has the focus, and "Replace it". Keeping it, also by Escape, changes nothing.
- A double click, a double tap or a held key only asks. If the press was in the window's lower half, the question opens at the top, so that "Replace it" isn't under the finger.
- The question follows another tab's edits. If this tab only finds out about one at "Replace it", it asks again.

### The picture, and phones

- A leg can be followed past another crab's body, and never covers its numbers. It passes over a shorter crab's claws and eyes, and shows through a taller one's.
- A circle's arrows have room to be read, and go round the other rings where there's a way. Where there's none, the least cluttered arc is drawn.
- No body covers the name of a row or a column, even when it's chosen. A one-legged crab's number is in the middle of its shell.
- A window has a phone's layout if it's up to 800 wide, or upright and up to 1024 wide. There, Hint, Undo and Redo stay under the finger, however the page is scrolled, and the page can always be scrolled until they're out of sight.
- In that layout, those buttons come between the seabed and its message in play. In the workshop, the heading comes before the tools and the verdict.
- The page scrolls up to the walk, unless one of those three buttons started it on a phone.
- On a phone 390 wide, the names of the rows and columns are at least 10 pixels, a title wraps to fit, and all of the Seabeds dialog can be reached.

## Limits

- Stet's pages are experimental, and this one has been tried only in Chromium.
- A crash may lose the last minute's moves.
- A damaged save starts afresh.
- A stalled connection can hold up a wild seabed.
- A title can be invisible.
- Phones are laid out for upright use, from 360 wide.

## The code

`stet run --watch` serves the page as you edit it. The files are in site/src unless the table says otherwise. A file's styles and tests are beside it, in the .css and .tests files of the same name.

| Files | What they have |
|-|-|
| grid, seabed, tangle, judge, circles, repeats | The rules of the puzzle |
| deduce, hints | A solver that reasons as a person would |
| pile, generator, chart, tour, place | Where seabeds come from, and their addresses |
| play, progress, words | What the player's moves do, what's saved, and what the player is told |
| sketch, draft, answer, verdict, link, titles | A homemade seabed's rules, its edits, whether it's fair, its link and its title |
| bench, typing, workshop_words | What the maker's moves do, when the title's box is set or cleared, and what the maker is told |
| proofs/ | The lemmas for answer, deduce and progress |
| point, arrows, gait | The picture's geometry, and the walk's |
| game, workshop | The page's state |
| keys, pulling, phone | Shortcuts and held keys, dragging a leg, and whether the layout is a phone's |
| app, picker, help | The page and its two dialogs |
| board, pieces, circle_views, panel, finale, what_next | The game's views |
| workshop_views, drawing_board, title_box, verdict_views | The workshop's views |
| art, sand, board_parts, passing, heights, undo_tools | The views that both use |
| site/style.css, site/layout.css | The shared styles, and where things go in a wide window and on a phone |
| addresses, unfinished, old_saves, titled_seabeds | Page tests on subjects that span several files |
| helpers, page_steps, picker_steps, workshop_steps | What the tests share |
| exhaustive | The tests' own solver, which shares no rule with the page |

Take care over addresses that have been shared. A wild seabed's address holds only its seed, so a change to the generator changes where it leads. A homemade one is spelled as link.stet and titles.stet describe, and opens only if the solver can finish it, so a weaker solver would break it. The longest is 206 characters after the site's address, or 287 with a title.

Timed by hand in Chromium, an edit and its verdict took under a tenth of a second on the largest drafts, with 42 legs and 32 rings. So did opening the Seabeds dialog with 30,000 games saved.

The page uses Stet's look, sortable and its dragging, undo, dialog, toasts, shortcuts and icons. It leaves these parts out.

- The drags and double clicks of extra/zoomable would compete with placing legs, so the browser's own pinch zoom is left on instead.
- Tooltips aren't needed, since the line under the seabed explains things to touch users too.
- The workshop's arrows move over a grid, and list_keys moves along one list.
- A finished ranking is a plain list, since sortable can't be turned off.
- The question about the draft is an AlertDialog, since the text of `dialog.confirm` couldn't give the title its own direction or follow another tab.
