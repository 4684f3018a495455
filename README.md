# Whose Leg Is That

A logic puzzle in a web page. Spider crabs have piled into one patch of seabed, and only their bodies and feet are shown. Give every foot back to its owner, rank the crabs by height, and watch them stilt apart.

Choose a crab and then a foot, or drag from the crab to the foot. Choose the foot again to lift the leg. Drag the list of crabs into order, tallest first. A hint explains the next move, and makes it if you ask again. There's a tour of twelve seabeds, a new one each day, and random ones at three depths, whose addresses can be shared. Progress is saved in the browser.

    stet run --watch    # serves the page, and prints its address
    stet prove
    stet test           # some of the tests need Chromium
    stet release        # writes the site to site/dist

It's written in Stet, whose pages are experimental. It has been tried only in Chromium.

## The rules

1. Each foot belongs to one crab, and each crab's legs match the list on its shell exactly.
2. Legs cross at each ring, and the ring has the color of the crab on top.
3. A taller crab passes over a shorter one at every crossing.
4. Any circular ranking is shown with the crossings that cause it.

Where the brief is silent, the page decides as follows.

- A leg runs along a row, a column or a diagonal, and a diagonal step counts as one.
- A leg never passes over a body or another foot.
- Not every crossing has a ring. Where there's none, the ranking decides who's on top.
- Each seabed has one answer, including the ranking, and takes no guess. From the tour's fourth on, and in the Reef and the Trench, the hints need heights to settle some of the feet.

## What's proved

- No foot ever has two owners, no crab has more legs of a length than it lists, and the ranking is always an ordering of the seabed's crabs.
- Every leg runs straight from its crab to a foot, over no other body or foot. Such a leg is never refused while the crab has that length to spare, and a refusal changes nothing.
- A seabed counts as solved exactly when every foot is owned, every list is matched, and each ring's crab crosses another there and is ranked above all that it crosses there.
- The list of legs that the board draws has each leg once, with no shorter crab's after a taller one's.
- The crossings that are searched for circles are exactly those that the player's legs make at the rings. Each circle that's found is made of them, and no ranking could satisfy it. Every crossing from which a circle can be followed is in one that's found.

## What's only tested

- That a seabed has just one answer. A separate solver that tries everything checks the whole tour, and a sample of generated seabeds.
- That the generator finishes, and that hints lead from a muddle to the answer.
- All that the page draws and says, including the order of legs in the SVG, the circles and the walk.
- Clicks, drags, touch, keys, Undo, addresses and saving, with one tab and with two.

## The code

It's all in site/src. What the page calls a ring, the code calls a mark, as the brief does.

| Files | What they have |
|-|-|
| grid, seabed, tangle, judge, circles | The rules and their claims |
| deduce, hints | A solver that reasons as a person would |
| pile, generator, chart, tour, place | Where seabeds come from |
| play, progress, words, keys | What each move does, what's saved, and what the player is told |
| point, gait | The picture's geometry, and the walk |
| game | The page's state |
| app and the rest | The views, with their style sheets |

A random seabed's address and its saved game hold only its seed, so a change to the generator changes what they lead to. A test pins one seabed for that reason.

The page uses Stet's look, sortable and its dragging, undo, dialog, toasts, shortcuts and icons. It leaves out extra/zoomable, whose drags and double clicks would compete with placing legs. The browser's own pinch zoom is left on. It also leaves out tooltips, since the line under the seabed explains things to touch users too.
