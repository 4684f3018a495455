# Whose Leg Is That

A logic puzzle in a web page. Spider crabs have piled into one patch of seabed, and only their bodies and feet are shown. Give every foot back to its owner, rank the crabs by height, and watch them stilt apart.

Choose a crab and then a foot, or drag from the crab to the foot. Choose the foot again to lift the leg. Drag the list of crabs into order, tallest first. A hint explains the next move, and makes it if you ask again. There's a tour of twelve seabeds, a new one each day, and random ones at three depths, whose addresses can be shared. Progress is saved in the browser, and the Seabeds dialog leads back to unfinished games. It also opens a workshop, in which to make a seabed, give it a title and share it as a link.

    stet run --watch    # serves the page, and prints its address
    stet prove
    stet test           # some of the tests need Chromium
    stet release        # writes the site to site/dist

It's written in Stet, whose pages are experimental. It has been tried only in Chromium.

## The rules

1. Each foot belongs to one crab, and each crab's legs match the list on its shell exactly.
2. Legs cross at each ring, and the ring has the color of the crab on top.
3. A taller crab passes over a shorter one at every crossing.
4. Any circular ranking is shown with the crossings that cause it.

Where the brief is silent, the page decides as follows.

- A leg runs along a row, a column or a diagonal, and a diagonal step counts as one.
- A leg never passes over a body or another foot.
- No two bodies, feet or rings share a spot, each crab has one body, and there are as many feet as listed legs.
- Not every crossing has a ring. Where there's none, the ranking decides who's on top.
- Each seabed has one answer, including the ranking, and takes no guess. From the tour's fourth on, and in the Reef and the Trench, the hints need heights to settle some of the feet.
- A chosen crab takes another's foot if it can. If it can't, a click, a touch or a key is refused with the same reason as a drag. The crab stays chosen, and there's nothing new to undo.
- While a crab is chosen, choosing a foot never costs another crab a leg unless the chosen crab gets that foot. A refused leg changes no leg and no rank.
- Choosing one of the chosen crab's own feet lifts that leg. With no crab chosen, choosing any owned foot lifts its leg.
- A hint is always true, and no move changes the seabed. A finished seabed takes no move but Undo, Redo and Start over.
- A finished seabed's ranking offers no way to lift a crab, and announces no move. It works again once the seabed is unfinished.
- Redo works whenever there's something to redo, by button and by key.
- Start over doesn't ask first. Undo takes it back until the player reloads or leaves the seabed.
- A key that's held counts as one press: H, a crab's letter, and Enter or Space on Hint, a crab or a foot. Two separate presses of H show a hint and then make its move, however quickly they come. The keys for Undo and Redo repeat.
- Each seabed's saved game comes back as it was, without its Undo history. So does every game and tick that an earlier version saved, and every address leads to the same crabs as it did.
- The address always names the seabed on the page, or the workshop. A visit that names neither, or a broken link, begins at the tour's first unsolved seabed.
- Tabs on one seabed share its game. A tab that's behind catches up, and loses its Undo history. If it only finds out when a move is made, it drops that move.
- Finishing a seabed starts the walk. Next seabed never takes the focus by itself, so the key that made the last move can't skip the walk.
- On a phone, Hint, Undo and Redo stay under the finger, in play and in the workshop, however the page is scrolled. So in play they come between the seabed and its message, and the page can always be scrolled until they're out of sight.
- The page scrolls up to the walk, unless one of those three buttons started it on a phone.
- A leg can be followed past another crab's body, and never covers its numbers. It passes over a shorter crab's claws and eyes, and shows through a taller one's.
- A circle's arrows have room to be read, and go round the other rings where there's a way.
- On a phone 390 wide, the names of the rows and columns are at least 10 pixels. No body covers a name, at any size, even when it's chosen.
- A one-legged crab's number is in the middle of its shell.

The Seabeds dialog has a section headed Unfinished, unless there's nothing to list.

- It lists the wild and homemade seabeds, daily ones included, whose saved game has at least one leg and which have never been solved. The tour isn't in it.
- The one whose game changed most recently comes first, and the order survives a reload. A change to the ranking counts, and so do Undo and Redo. Opening a seabed doesn't.
- Games that were saved before the page kept that order come after the rest, in a steady order.
- It shows six at most. The others keep their saved games, and come into the list as room is made.
- Each entry gives the depth, the seabed's number and how many legs are placed. A homemade one gives its title and caption. Choosing it opens that seabed with its game, and with that title.
- A seabed has one saved game, whatever it's called. Its entry has the title, or lack of one, under which it was last opened or played. A new title doesn't move it in the list.
- The dialog opens without a wait, however many games are saved, and all of it can be reached on a phone 390 wide.

### The workshop

"Make a seabed", in the Seabeds dialog, opens it at `?workshop`. The maker draws the answer, by mouse, touch or keyboard.

Choose a crab and then a spot to stand it, and then spots for its feet, or drag to them from its body. Choose Ring and then a crossing. Choosing the crab's own foot, or a ring with Ring, takes it away. Dashed circles show where the chosen thing could go. On the grid, the arrows move, Enter or Space chooses, and Delete removes, and a held key counts once as in play.

- On a phone, the heading comes before the tools and the verdict.
- The grid is 7 to 12 wide, and 9 at first. It grows and shrinks at the right and bottom.
- Any of the seven crabs may have up to six legs, 2 to 7 steps long, and its list follows its legs. A new crab is ranked shortest, and a removed one takes its legs along.
- No body or foot stands in the eight spots around a body, and no ring in the four of those that share its row or column.
- A ring goes only where legs cross. It always has the color of the tallest crab there, and goes when the crossing does.
- An edit that would break these or the game's rules, or cut something off the grid, is refused with its reason and changes nothing. Unlike in play, a crab can't take another's foot, which has to be lifted first.
- There's one draft, which is saved and shared between tabs as a game is. Editing it changes no saved game and no link's seabed, and playing never changes it.
- Undo, Redo and Start over work as in play, with one step for each edit. So Undo's history lasts until the maker reloads or leaves the workshop, and Start over goes back to an empty grid 9 wide, with no title.
- Every finished seabed, and no other, offers "Change this seabed", which opens the workshop with that answer as the draft. A homemade seabed's title comes along, and any other leaves the box empty. One Undo brings back the earlier draft. A seabed that was solved and then started over isn't finished.
- A draft is replaced by another seabed only if the maker agreed, or nothing is lost. So "Change this seabed" asks first, unless the latest saved draft, from any tab, has no crab and no title, or is already that seabed with the same title, however it was drawn.
- The question gives the draft's title, if any, and offers "Keep my draft", which has the focus, and "Replace it". Keeping it, also by Escape, changes nothing. A double click, a double tap or a held key only asks. If the press was in the window's lower half, the question opens at the top, so that "Replace it" isn't under the finger.
- The question follows another tab's edits. If this tab only finds out about one at "Replace it", it asks again.

The box named Title is empty at first.

- A title is one line of up to 20 characters, in any language. Spaces of any kind at its ends are dropped before it's counted, and the rest is kept just as it was typed.
- Characters are counted as Unicode code points. So W, ä, 蟹 and 🦀 are one each. An accent or a vowel sign that's a code point of its own counts too, a flag is two, and a joined emoji is several. What looks like one character can have any number of them, so counting by looks couldn't keep a link under 300 characters.
- Enter, or leaving the box, sets the title. So does a reload, hiding the tab, leaving the workshop, or any other move, which comes after it. That's one edit, and has no bearing on the verdict.
- Text that's too long stays in the box, with the reason beside it. Meanwhile Play and Copy link are disabled, no link is shown, the draft keeps its title, and drawing goes on. Undo, Redo, Start over, a reload and leaving the workshop do their usual work, and put the draft's title back in the box.
- Another tab's edit leaves what's being typed in the box. If this tab only finds out about that edit as it sets the title, the title is dropped, like any move.
- While the box has the focus, letters choose no tool, and the keys for Undo and Redo work on its text.
- A title is shown as plain text, in its own direction and with all its inner spaces. It wraps to fit a phone 390 wide.

After each edit, without a wait, the workshop says the first of these that applies.

1. It needs two crabs, and a leg on every crab.
2. Hints couldn't settle some feet. All of those are marked.
3. The rings leave the ranking open. It names two crabs that could go either way.
4. It's fair. It says how many hints, followed from the start, need heights. Those are the hints that rule out a leg by a circle, and not those that only put the ranking in order.

Only a fair draft offers Play and Copy link.

- Their link has the title that's in the box.
- The link holds the whole seabed and its title, in under 300 characters after the site's address, and needs nothing saved.
- It holds only what a player sees. Drafts with the same grid, bodies, lists, feet, rings and title have the same link, however they were drawn. A draft with no title has the link that it had before there were titles.
- It opens with its title, under a caption such as "Homemade, 2 crabs", or with no title as "Homemade", under "2 crabs". The title is always the link's own, whatever is saved.
- It has no leg placed at first, and plays like any seabed. Next seabed leads to the Reef.
- Whatever a link holds, a seabed that opens has exactly one answer. For a link from the workshop, it's the one that the maker drew.
- A link that's cut short, breaks the limits or holds an unfair seabed is a broken link. So is one that spells a seabed in any way but the workshop's, so that no seabed has two saved games. The same goes for its title, so a link that's cut short never opens with part of one.

## Limits

- A crash may lose the last minute's moves.
- A damaged save starts afresh.
- A stalled connection can hold up a wild seabed.
- A title can be invisible.
- Phones are laid out for upright use, from 360 wide.

## What's proved

The proofs are about the rules behind the page. None says that the page always answers, or never stops with an error. These gaps apply to everything below, and are only tested:

- What the page draws and says, including the wording of hints and refusals.
- Which move or edit a click, a drag or a key asks for.
- The trip through the browser's storage and its address bar, and what happens with several tabs.
- Undo beyond one step, that Redo brings back what was undone, and how long Undo's history lasts.

**Legs and rings**

- No foot ever has two owners, and no crab has more legs of a length than it lists. The ranking has each of the seabed's crabs once.
- Every leg runs straight from its crab to a foot, over no other body or foot. Its length is the fewest steps between its ends.
- Such a leg is never refused while the crab has that length to spare. Any other is refused with a true reason, and no leg or rank changes.
- A ring is uncrossed exactly when its crab crosses no other there. Once crossed, it's right if that crab is ranked above all that it crosses there, and otherwise it's upside down.
- A seabed counts as solved exactly when every foot is owned, every list is matched and every ring is right.
- The board is handed each leg once, with a taller crab's over a shorter one's. Each leg fills one number of its length on its crab's list.
- Every circle that's found is made of crossings that the player's legs make at rings, and no ranking could satisfy it. Every such crossing that's part of a circle is in one that's found.

**One answer, and hints**

- Each of the solver's steps is forced. An answer that it finds is the only one, in its legs and in its ranking.
- The generator keeps only seabeds that the solver finishes, so each wild seabed has exactly one answer. Its trip from the generator to the page is only tested.
- A hint is true of the answer, whether it says that a foot isn't a crab's, that it is, or that one crab is taller. It's never out of date, and following it does what it says and nothing else. That there always is a hint, and the reason that it gives, are only tested.

**Moves**

- No move changes the seabed. For Undo and Redo, that's checked on every call.
- Choosing a crab or a foot, or dropping a leg, changes only the chosen foot, and can give it only to the chosen crab. It leaves the ranking alone.
- Asking for a leg costs no other crab a leg, unless the crab that asked gets that foot.
- A finished seabed ignores every move but Undo, Redo and Start over. On an unfinished one:
  - A leg that keeps the rules is placed, whether the crab is chosen first, the foot is, or the leg is dragged.
  - A leg that breaks them gets the same reason all three ways. Unless it was dragged, what was chosen stays chosen.
  - Choosing an owned foot lifts its leg, unless another crab is chosen.
  - Moving a crab in the ranking puts it at that place, keeps the rest in order, and changes no leg.
- Start over clears the legs and resets the ranking. One Undo takes back a change that's just been made. Finishing a seabed doesn't block Redo.

**Saved games**

- A saved game comes back with the same legs and ranking. Saving it changes no other seabed's game, and a seabed that was solved stays ticked.
- Unfinished lists only wild and homemade seabeds that have a saved leg and were never solved. Each is there once, with its number of saved legs.
- Saving a game makes it the most recent. Unfinished has six at most, the most recent first, and leaves one out only for six that are at least as recent.
- A game is listed with the title that it was saved under. Renaming it changes nothing else in it, and no other game. That it's saved under the link's title is only tested.

**The workshop**

- A draft always keeps the rules of drawing: the grid's size, the legs' number, length and line, the room round each body, and a crossing under each ring.
- An edit to the drawing is refused exactly when it would break one of those rules, and the reason is one that it would break. Otherwise it does what it says. A new crab is shortest, a removed one takes its legs along, and lifting or removing takes only the rings whose crossings went.
- A title never has more than 20 characters. That every title within that limit is taken is only tested.
- Setting the title keeps what was typed, less the spaces at its ends, and changes nothing else. No edit to the drawing changes the title.
- Every move first sets a title in the box that fits, as a step of its own for Undo. Text that doesn't fit is never set, and no edit to the drawing takes it from the box. Undo, Redo and Start over leave the draft's title there.
- While the box's text fits, it's the title that Play and Copy link are handed, less the spaces at its ends. That they use it, and are disabled otherwise, is only tested.
- Beyond setting that title, a refused edit changes nothing, and leaves nothing to undo. One Undo takes back an edit that's just been made, Start over, or "Change this seabed".
- "Change this seabed" costs the draft no crab, leg, ring, rank or title, unless it comes with an agreement to lose that very draft. With one, it always goes ahead. That the page asks just when it should, and that only "Replace it" agrees, are only tested.
- What's drawn is an answer to the seabed that's made from it. So each list matches its legs, and each ring has the color of the tallest crab there.
- The verdict asks for two crabs and their legs exactly when they're lacking. Two crabs that it says could go either way really could.
- When it marks feet, they include every foot that could be another crab's. That it marks only those that hints can't settle is only tested.
- A draft that it calls fair has just the one answer that was drawn. That it calls a draft fair whenever hints can finish it is only tested, as are the order of the last three verdicts and the count of hints.

**Links**

- Each seabed has a name of its own, in its address and for its saved game. An address reads back as that name, and for a homemade seabed, as the very title that it was given, or none. That a name goes on leading to the same crabs in later versions is only tested.
- Whatever a link holds, a homemade seabed that opens has exactly one answer, has two crabs or more with a leg each, and keeps the rules of drawing. Neither it nor its title can be spelled in two ways.
- If a fair draft's link opens, it can be finished only with the legs and ranking that were drawn. That rests on a check, made for every link, that it reads back as its seabed. That it does open is only tested.
- With any title, a link is under 300 characters after the site's address. The length of the seabed's part is checked for every link. That the browser needn't lengthen it with escapes is only tested.

## What's checked as it runs

- `Seabed.of` is the only way to make a seabed. It refuses two things on one spot, anything off the grid, a crab with two bodies, and feet that don't add up. It's proved to refuse just those, and a grid wider than 26.
- The solver has the judge confirm each answer before it returns it.
- The build solves each seabed of the tour, and stops if it can't. So each has exactly one answer.
- Undo and Redo panic if they'd change the seabed. What extra/undo holds is private, so a claim can't name it.
- Each link that the workshop gives is read back and compared with its seabed, and checked to be short enough. The longest is 206 characters after the site's address, or 287 with a title.

## What's only tested

- That the judge's idea of an answer is the right one. A separate solver, with its own rules, tries everything on the whole tour, on a sample of generated seabeds, and on seabeds with a ring dropped or recolored.
- That the generator finishes, and that a seabed takes no guess, so that hints lead from a muddle to the answer. That heights settle some feet is tested for the tour, and the generator checks it on each seabed.
- All that the page draws and says, including the order of legs in the SVG and the walk. Circles are tested alone and in pairs that are separate, share a ring or share a crossing.
- Which move each click, drag, touch and key makes, and that a key does the same held as tapped. Undo and Redo are compared with a plain list over long random games.
- That no tap on Hint, Undo or Redo moves a tool, on phones 360, 390 and 430 wide, with the tools at the window's head, middle and foot.
- That a game is recorded only when it changes, so that opening it, under any title, doesn't move it in Unfinished. That a save from before that list still opens, and that its games keep a steady order. The list is also compared with a plain one over long random runs.
- Addresses and saving, with one tab, with two, with a tab that misses another's saves, and with full storage. The page tests check after each event that the address and the saved game are those of the seabed on the page, and that the saved draft is the workshop's.
- That a link is the same however its draft was drawn, and is broken wherever it's cut short, with a title or without. Verdicts on random drafts, and links that are mangled at random, are compared with the solver that tries everything.
- That a title has no bearing on the verdict, that only its length can get one from the box refused, and that a draft and a game from before titles still open.
- That the title in the box is set by Enter, by leaving the box, by a reload, and by leaving or hiding the page.
- That a double click, a double tap or a held key can't answer the question about the draft, and that a finished ranking can't be lifted.
- That editing changes no saved game, and playing no draft. Each is saved under its own key, by the one file that can write it.
- That the answers of the tour, and of a sample of wild seabeds, keep the rules of drawing, so that they can be changed.
- That the arrows keep clear of other rings, for every two rings of the tour. Where a homemade seabed's rings leave no clear arc, the least cluttered is drawn.

## The code

It's all in site/src. What the page calls a ring, the code calls a mark, as the brief does.

| Files | What they have |
|-|-|
| grid, seabed, tangle, judge, circles | The rules and their claims |
| deduce, hints | A solver that reasons as a person would |
| pile, generator, chart, tour, place | Where seabeds come from |
| play, progress, words, keys | What each move does, what's saved, and what the player is told |
| sketch, draft, answer, verdict, link, titles | A homemade seabed's rules, its edits, whether it's fair, its link and its title |
| bench, workshop_words | What each of the maker's moves does, and what the maker is told |
| proofs/ | The lemmas for answer, deduce and progress |
| point, arrows, gait | The picture's geometry, and the walk |
| game, workshop | The page's state |
| app and the rest | The views, with their style sheets |

A random seabed's address and its saved game hold only its seed, so a change to the generator changes what they lead to. A test pins one seabed at each depth for that reason. A homemade seabed's address spells all of it out, as link.stet describes, and a test pins that too. A title goes before the code, as in `?seabed=made-TITLE.CODE`, spelled as titles.stet describes, and is pinned as well. It opens only if the solver can finish it, so a weaker solver would break links that have been shared.

Timed by hand in Chromium, an edit and its verdict took under a tenth of a second on the largest drafts, with 42 legs and up to 32 rings.

Unfinished is worked out from the saved games alone, and generates no seabed. Timed by hand, the dialog opened in under a tenth of a second with 30,000 games saved, which nearly fills a browser's storage.

The page uses Stet's look, sortable and its dragging, undo, dialog, toasts, shortcuts and icons. It leaves out extra/zoomable, whose drags and double clicks would compete with placing legs. The browser's own pinch zoom is left on. It also leaves out tooltips, since the line under the seabed explains things to touch users too. The workshop leaves out list_keys, which moves along one list, since its arrows move over a grid. A finished ranking is a plain list, since sortable can't be turned off. The question about the draft is an AlertDialog and not `dialog.confirm`, whose text couldn't give the title its own direction or follow another tab.
