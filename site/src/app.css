/* On a phone, the tools come between the seabed and its message, whose height changes. */
@media (max-width: 50rem), (max-width: 64rem) and (orientation: portrait) {
  .play { align-content: start; row-gap: 0.7rem; padding-bottom: 1rem; }
  .play > div { display: contents; }
  .pool { order: -3; }
  .message { order: -1; margin: 0; }

  /* A page that got shorter would scroll back, so there's always a window's height below the tools. */
  .play { min-height: calc(var(--pool) + 3.5rem + 100lvh); }
}
