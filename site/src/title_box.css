.title-box { display: grid; gap: 0.4rem; }
.title-box small { padding: 0.3rem 0.7rem; border-radius: 0.6rem; background: var(--sand); color: var(--ink); }
.title-box label { display: flex; flex-direction: row; align-items: center; gap: 0.6rem; }
.title-box input { flex: 1; width: 0; min-width: 0; }
