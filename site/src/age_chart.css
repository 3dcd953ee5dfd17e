.age-chart { display: grid; padding-bottom: 0.25rem }
.bar-label { display: flex; flex-wrap: wrap; align-items: baseline; gap: 0 0.6rem; margin-bottom: 0.3rem }
.bar + .bar-label { margin-top: 0.9rem }
.bar { position: relative; display: flex; height: 1.9rem }

.stretch {
  display: grid; flex-basis: 0; min-width: 0; place-items: center;
  background: color-mix(in oklab, var(--ink) 14%, var(--tint)); color: var(--ink);
}

.stretch:first-child { border-radius: 0.5rem 0 0 0.5rem }
.stretch:nth-last-child(1 of .stretch) { border-start-end-radius: 0.5rem; border-end-end-radius: 0.5rem }

/* A mark starts below the icons, and its stem is inside its box, where a test can measure it. */
.child-mark { position: absolute; top: calc(100% - 0.25rem); display: grid; justify-items: center; translate: -50% }
.child-mark::before { content: ""; width: 2px; height: 0.55rem; background: var(--foreground) }

.child-mark b {
  width: 1.15rem; border-radius: 50%; background: var(--foreground); color: var(--background);
  font-size: 0.7rem; line-height: 1.15rem; text-align: center;
}

.axis { position: relative; height: 1rem; margin-top: 1.55rem; color: var(--muted-foreground); font-size: 0.75rem }
.axis span { position: absolute; translate: -50%; white-space: nowrap }

/* Only the last bar says whose mark is whose. */
.bar:has(~ .bar) .child-mark b { display: none }
