.tools { display: flex; gap: 0.4rem; }
.tools > :global(button:not(.icon)) { flex: auto; }
