.by-month { grid-template-rows: auto 1fr }
.months { display: flex; gap: 0.3rem; margin: 0; padding: 0; list-style: none }
.months li { display: grid; grid-template-rows: 1fr auto; flex: 1; min-width: 0; margin: 0; text-align: center }
.months small { color: var(--muted-foreground); font-size: 0.75rem }

.plot { display: flex; align-items: end; min-height: 9rem; padding-top: 1.3rem; border-bottom: 1px solid var(--border) }
.column { position: relative; flex: 1; border-radius: 3px 3px 0 0; background: var(--plain) }
.column b { position: absolute; inset: auto 0 100%; font-size: 0.8rem; font-weight: 500 }
.outside .column { background: var(--rest) }
