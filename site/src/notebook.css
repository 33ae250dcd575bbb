/* A reversed row stays scrolled to its end as it grows. */
.notebook { display: flex; flex-direction: row-reverse; flex: none; overflow-x: auto; padding: 8px 12px; border-radius: 10px; background: #ffffff10; scrollbar-width: thin }
ol { display: flex; margin: 0 auto 0 0; padding: 0; list-style: none }
li { display: flex; align-items: center; margin: 0 }
#blamed { margin-inline: 5px; padding-right: 2px; border-radius: 4px; color: var(--night); background: var(--gold); box-shadow: 0 0 0 3px var(--gold); outline: 3px solid transparent }
#blamed small { font-weight: 700; color: inherit }

.tile { flex: none; width: 44px; height: 44px; border-radius: 4px; background: #dfe9c6 }
.day { margin: 0 10px 0 18px; font: italic 1rem var(--serif); white-space: nowrap; color: var(--gold) }
li:first-child .day { margin-left: 0 }

.step { display: grid; justify-items: center; width: 28px; padding-bottom: 12px; font-size: 1.05rem }
.step small { font-size: 0.7rem; line-height: 12px; color: #b3bdb4 }
.going-right :global(svg) { rotate: 90deg }
.going-bottom :global(svg) { rotate: 180deg }
.going-left :global(svg) { rotate: 270deg }
