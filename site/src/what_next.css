.row { justify-content: center; row-gap: 0.25rem; }
.question { display: grid; gap: 1rem; }
:global(dialog):has(.raised) { margin-top: 1rem; }
