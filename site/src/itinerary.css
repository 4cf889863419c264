.itinerary { display: flex; flex-wrap: wrap; gap: .75rem; margin: 0; padding: 0; list-style: none }

.stop {
  flex: 1 1 17rem; padding: 1rem; border: 1px solid var(--border); border-radius: var(--radius);
  border-top: .3rem solid var(--full-stay); background: var(--card);
}
.stop.short { border-top-color: var(--marking) }
.stop-title { display: flex; align-items: center; gap: .5rem; margin-bottom: .75rem }
.stop-title .stand-sign { margin-inline-start: auto }
.stop dl { display: grid; grid-template-columns: 1fr 1fr; gap: .5rem; margin: 0 }
.stop dt, .stop dd { margin: 0; font-size: .82rem; font-weight: 400; color: var(--muted-foreground) }
.stop .clock { font-size: 1.6rem; font-weight: 650; line-height: 1.25; color: var(--foreground); font-variant-numeric: tabular-nums }
.utc { white-space: nowrap }

.away {
  flex: 1 1 9rem; display: grid; place-content: center; justify-items: center; gap: .15rem; padding: .75rem;
  border: 1px dashed var(--border); border-radius: var(--radius); text-align: center; overflow-wrap: anywhere;
}
.away span { font-size: .82rem; color: var(--muted-foreground) }
