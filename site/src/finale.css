.finale { display: block; width: 100%; height: auto; }
.prints { stroke: var(--shell); stroke-width: 11; stroke-linecap: round; opacity: 0.6; }
.shade { fill: #1d4a45; stroke: #1d4a45; stroke-width: 9; stroke-linecap: round; opacity: 0.15; }

.lineup {
  position: absolute;
  inset: 50% auto auto 50%;
  width: max-content;
  max-width: 92%;
  padding: 1.25rem 4%;
  border-radius: 1.25rem;
  background: #0c3843;
  box-shadow: 0 0.75rem 2rem #0005;
  text-align: center;
  translate: -50% -50%;
  animation: surface 0.6s;
}

.lineup h2 { margin: 0 0 0.5rem; color: var(--sand); font-size: 2.2rem; font-style: italic; }
.lineup ol { display: flex; justify-content: center; margin: 0; padding: 0; list-style: none; }
.lineup li { width: min(7rem, 20vw); min-width: 0; margin: 0; color: var(--pale); font-size: min(1rem, 3vw); }
.lineup svg { display: block; width: 100%; height: auto; }

@keyframes surface {
  from { opacity: 0; }
}
