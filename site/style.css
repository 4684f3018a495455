@import "stet/look";
@import "./layout.css";

@palette { color: #1aa6a0 }

:root {
  --font-heading: "Iowan Old Style", "Palatino Linotype", Palatino, Georgia, serif;
  --radius: 10px;
  --ink: #14232b;
  --sand: #f8edcf;
  --mist: #a9cdd0;
  --glass: #ffffff12;
  --glass-lit: #ffffff26;
  --glass-edge: #ffffff2e;
  --alarm: #d6164a;
  background: #07222e;
}

/* `--beat` keeps the crabs from all blinking at once. */
.crab-coral { --shell: #f2664b; --shade: #701d10; --pale: #ffd0c0; --beat: -1s; }
.crab-sky { --shell: #3fa5ee; --shade: #0d3a66; --pale: #cbe8ff; --beat: -4.2s; }
.crab-kelp { --shell: #4db560; --shade: #134420; --pale: #d0f2c8; --beat: -2.7s; }
.crab-amber { --shell: #f9bd24; --shade: #654000; --pale: #fff0b8; --beat: -5.9s; }
.crab-violet { --shell: #9468e6; --shade: #341a6b; --pale: #e2d3ff; --beat: -0.3s; }
.crab-rose { --shell: #f991c8; --shade: #761a4c; --pale: #ffe0f0; --beat: -3.4s; }
.crab-pearl { --shell: #e6ecf0; --shade: #36434f; --pale: #ffffff; --beat: -5s; }

.sea {
  color: #eef7f5;
  background:
    repeating-conic-gradient(from 150deg at 30% -40%, #0000 0deg, #b9fff00a 3deg, #0000 7deg 9deg),
    linear-gradient(#0f4d5a, #07222e);
}

h2, h3 { font-family: var(--font-heading); }

/* A maker's title keeps its own direction and its spaces, and may be one long word. */
bdi { white-space: pre-wrap; overflow-wrap: anywhere; }

dialog { border-radius: 1.25rem; background: #0c3843; }
dialog header { display: flex; align-items: center; justify-content: space-between; }
dialog h2 { margin: 0; color: var(--sand); font: 600 1.4rem var(--font-heading); }

/* The buttons and fields beside a board, other than the primary one. */
.glass { border-color: var(--glass-edge); background: var(--glass); }
button.glass:enabled:hover { background: var(--glass-lit); }

.masthead { display: flex; align-items: center; gap: 0.25rem; }
.masthead h1 { margin: 0 auto 0 0; color: var(--sand); font-style: italic; }

.pool { container-type: inline-size; position: relative; overflow: hidden; box-shadow: 0 1rem 3rem #0006; }
.board { display: block; width: 100%; height: auto; user-select: none; touch-action: manipulation; }

.message {
  display: flex;
  flex-wrap: wrap;
  align-items: center;
  justify-content: center;
  gap: 0.4rem 1.25rem;
  padding: 0.4rem 1rem;
  border-radius: 1rem;
  font-size: 1rem;
  line-height: 1.35;
  text-align: center;
  text-wrap: balance;
}

.message p { margin: 0; }
.message.notice { position: relative; background: var(--sand); color: var(--ink); }
