.chart {
  display: grid; grid-template-columns: max-content minmax(var(--least-track), 1fr); --least-track: 32rem;
  overflow-x: auto; border: 1px solid var(--border); border-radius: var(--radius); background: var(--card);
  print-color-adjust: exact;
}
.chart.one-day { --least-track: 14rem }

/* The first column is as wide as the longest name. */
.lane { display: grid; grid-column: 1 / -1; grid-template-columns: subgrid; height: 2.75rem }
.lane + .lane { border-top: 1px solid var(--border) }
.lane-name {
  position: sticky; left: 0; z-index: 2; display: flex; align-items: center; gap: .5rem; padding-inline: .6rem;
  white-space: nowrap; background: var(--card); border-right: 1px solid var(--border);
}
.lane-name small { font-size: .72rem; color: var(--muted-foreground) }
.track { position: relative; overflow: hidden }

.mark { position: absolute; inset-block: 0; border-left: 1px solid color-mix(in srgb, var(--border) 50%, transparent) }
.mark.midnight { border-left-color: color-mix(in srgb, var(--foreground) 25%, transparent) }
.mark:first-child { border-left: 0 }
.scale .mark {
  display: grid; grid-template-rows: 1fr 1fr; align-items: center; padding: .15rem .3rem;
  font-size: .72rem; white-space: nowrap; color: var(--muted-foreground);
}
.scale .mark:not(.midnight) { border-left-color: transparent }
.scale b { font-size: .8rem; color: var(--foreground) }
.now { position: absolute; inset-block: 0; border-left: 2px solid #e5484d; pointer-events: none }

.bar {
  position: absolute; inset-block: .4rem; min-width: 4px; border-radius: .3rem; overflow: hidden;
  container-type: inline-size; font-size: .78rem; box-shadow: 0 0 0 1px var(--card);
}
.bar > span { display: block; margin-inline: .35rem; line-height: 1.9rem; white-space: nowrap; overflow: hidden; }
.bar b { margin-right: .15rem }
a:hover > .bar { filter: brightness(1.12) }
.bar:focus-visible, a:focus-visible > .bar { outline: 2px solid var(--foreground); outline-offset: 1px }
.bar.short > span { display: grid; place-content: center; height: 100%; padding: 0 }

@container (max-width: 9rem) { .bar .model { display: none } }

/* A bar that's too narrow for its words still has them in its tooltip. */
@container (max-width: 3rem) { .bar:not(.short) > span { display: none } }
@container (max-width: .8rem) { .bar.short > span { display: none } }

.visit { background: var(--full-stay); color: white }
.visit.short { background: var(--marking); color: var(--on-marking) }
.taken { background: color-mix(in srgb, var(--foreground) 16%, var(--card)); color: var(--foreground) }
.closed {
  color: var(--foreground);
  background: repeating-linear-gradient(135deg, #e5484d40 0 5px, #e5484d14 5px 10px);
}
.offered { border: 2px solid #1f9d55; background: #2fbf6f88 }
.bar.offered { inset-block: .2rem; min-width: 8px }

.legend { display: flex; flex-wrap: wrap; gap: .25rem 1.25rem; margin: 0; padding: 0; font-size: .82rem; color: var(--muted-foreground) }
.legend li { display: flex; align-items: center; gap: .4rem; margin: 0 }
.swatch { width: 1.1rem; height: .75rem; border-radius: .2rem }

@media (max-width: 48rem) {
  .lane-name small { display: none }
}
