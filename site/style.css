@import "stet/look";

@palette { color: #a8552b; gray: warm }

:root {
  --serif: "Iowan Old Style", "Palatino Linotype", Palatino, Georgia, "Liberation Serif", serif;
  --font-heading: var(--serif);
  --night: #1c2827;
  --cream: #f6eedb;
  --ink: #3a2f25;
  --faded-ink: #6b5c47;
  --gold: #f2c261;
  --radius: 8px;
  --notice-room: 0px;
}

/* A notice may stay for a whole game, so the paper and the dialogs end above it. */
:root:has(.toast) { --notice-room: 4.5rem; scroll-padding-bottom: var(--notice-room) }
:root:has(.toast ~ .toast) { --notice-room: 9rem }
:root:has(.toast) dialog { bottom: var(--notice-room); max-height: calc(100dvh - 24px - var(--notice-room)) }

/* With large text on a phone, its margins would leave room for a word to a line, and it would fill the window. */
@media (max-width: 14em) {
  .toast { gap: 0; padding: 4px 0 4px 10px }
}

body { background: var(--night) }

.app { max-width: 1500px; margin: 0 auto; padding: 0 20px 20px; color: var(--cream); background: none }
.app > header { display: flex; align-items: center; gap: 8px; min-height: 60px }
.app > header h1 { margin: 0 auto 0 0; font-size: 1.6rem; font-weight: 500; font-style: italic; letter-spacing: 0 }

main { display: grid; grid-template-columns: minmax(0, 1fr) clamp(380px, 37%, 520px); gap: 20px; align-items: start }

.outdoors { position: sticky; top: 20px; display: flex; flex-direction: column; gap: 10px; height: max(100dvh - 80px, 500px) }

@media (max-width: 820px) {
  .app { padding: 0 8px 12px }
  .app > header { gap: 0; min-height: 48px }
  .app > header h1 { font-size: 1.25rem }
  main { grid-template-columns: minmax(0, 1fr); gap: 8px }
  .outdoors { position: static; height: auto; gap: 6px }
}

/* Each join has its own ink, and each is dark enough for a white number. */
.ink-0 { --thread: #c2491d }
.ink-1 { --thread: #0e7c86 }
.ink-2 { --thread: #8447b5 }
.ink-3 { --thread: #5a7a12 }
.ink-4 { --thread: #c02f77 }
.ink-5 { --thread: #2e56c2 }
.ink-6 { --thread: #966a00 }
.ink-7 { --thread: #414a52 }

dialog.light { width: min(700px, 100vw - 24px); max-width: none; color: var(--ink); background: var(--cream) }
dialog.light > header { display: flex; align-items: center; justify-content: space-between }
dialog.light h2 { margin: 0; font: italic 1.6rem var(--serif) }
dialog.light dl.shortcuts { display: block; columns: 230px; column-gap: 32px }
dialog.light kbd { border-color: #8d7c62; color: var(--ink) }
dialog.confirm { overflow-wrap: anywhere }
