.tools { display: flex; gap: 0.4rem; }
.tools > :global(button:not(.icon)) { flex: auto; }
.tools button:not(.primary) { border-color: #ffffff2e; background: var(--glass); }
.tools button:not(.primary, :disabled):hover { background: #ffffff26; }
