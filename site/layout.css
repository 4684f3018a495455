/* Where the parts of the game's screen and of the workshop's go. A wide window has the board on the
   left and the rest beside it, and a phone has them in one column. */
.sea {
  /* The seabed is square, and as large as fits in the window beside the ranking. */
  --pool: clamp(20rem, min(100dvh - 9.5rem, 100vw - 27rem), 58rem);
  display: grid;
  grid-template-columns: calc(var(--pool) + 24rem);
  justify-content: center;
  align-content: start;
  min-height: 100dvh;
}

.masthead { min-height: 4rem; }
.masthead h1 { font-size: 1.75rem; }
.pool { border-radius: 1.5rem; }
.message { min-height: 4rem; margin: 0.6rem 0; }

.screen { display: grid; grid-template-columns: var(--pool) minmax(0, 1fr); gap: 0 1.75rem; }
.screen > aside { display: grid; align-content: start; gap: var(--part-gap); padding-bottom: 1rem; }
.game > aside { --part-gap: 1.1rem; }
.workshop > aside { --part-gap: 0.8rem; }

/* This is the only place that says what a phone is. src/phone.stet reads the file's first query.

   Hint, Undo and Redo have to stay under a finger. So all that's above them keeps its height, and
   there's always a window's height below them, since a page that got shorter would scroll back. */
@media (max-width: 50rem), (max-width: 64rem) and (orientation: portrait) {
  .sea { --pool: min(100vw - 1rem, 36rem); grid-template-columns: var(--pool); }
  .masthead { min-height: 3.25rem; }
  .masthead h1 { font-size: 1.35rem; }
  .pool { border-radius: 1rem; }

  /* While a seabed loads, its message is over the masthead. */
  .sea > .message { order: -1; margin: 0; }

  .screen {
    /* These allow for parts that size themselves, as measured on a touch screen. */
    --tools-height: 2.8rem;
    --heading-height: 2rem;
    --palette-height: 4.6rem;
    grid-template-columns: minmax(0, 1fr);
  }

  /* In play, the board's parts and the panel's are dealt into one column. */
  .game {
    --part-gap: 0.7rem;
    --down-to-tools: calc(var(--pool) + var(--part-gap) + var(--tools-height));
    align-content: start;
    row-gap: var(--part-gap);
    min-height: calc(var(--down-to-tools) + 100lvh);
    padding-bottom: 1rem;
  }

  .game > div, .game > aside { display: contents; }
  .game .message { margin: 0; }

  .game .pool { order: 1; }
  .game .tools { order: 2; }
  .game .message { order: 3; }
  .game .report { order: 4; }
  .game > aside > * { order: 5; } /* The rest are as in the markup. */

  /* In the workshop, the message stays under the draft, so it has a fixed height. */
  .workshop .message { align-content: safe center; height: 5rem; overflow-y: auto; }

  .workshop > aside {
    --down-to-tools: calc(
      var(--heading-height) + var(--palette-height) + var(--tools-height) + 2 * var(--part-gap)
    );
    min-height: calc(var(--down-to-tools) + 100lvh);
  }

  .workshop .heading { order: 1; }
  .workshop .palette { order: 2; }
  .workshop .tools { order: 3; }
  .workshop .title-box { order: 4; }
  .workshop .verdict-card { order: 5; }
  .workshop > aside > * { order: 6; } /* The rest are as in the markup. */
}
