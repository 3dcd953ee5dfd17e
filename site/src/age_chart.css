.age-chart { display: grid; padding-bottom: 0.25rem }
.bar-label { display: flex; flex-wrap: wrap; align-items: baseline; gap: 0 0.6rem; margin-bottom: 0.3rem }
.bar + .bar-label { margin-top: 0.9rem }
.bar { position: relative; display: flex; height: 1.9rem }

.stretch {
  display: grid; flex-basis: 0; min-width: 0; place-items: center;
  background: color-mix(in oklab, var(--ink) 14%, var(--tint)); color: var(--ink);
}

.stretch:first-child { border-radius: 0.5rem 0 0 0.5rem }
.stretch:nth-last-child(1 of .stretch) { border-start-end-radius: 0.5rem; border-end-end-radius: 0.5rem }

.child-mark {
  position: absolute; bottom: -0.85rem; width: 1.15rem; translate: -50%; border-radius: 50%;
  background: var(--foreground); color: var(--background);
  font-size: 0.7rem; font-weight: 700; line-height: 1.15rem; text-align: center;
}

.child-mark::before {
  content: ""; position: absolute; bottom: 100%; left: calc(50% - 1px);
  width: 2px; height: 0.5rem; background: inherit;
}

.axis { position: relative; height: 1rem; margin-top: 1rem; color: var(--muted-foreground); font-size: 0.75rem }
.axis span { position: absolute; translate: -50%; white-space: nowrap }

/* Only the last bar says whose mark is whose. */
.bar:has(~ .bar) .child-mark { bottom: -0.2rem; width: 2px; height: 0.7rem; border-radius: 0; font-size: 0 }
.bar:has(~ .bar) .child-mark::before { content: none }
