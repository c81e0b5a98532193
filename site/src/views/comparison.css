.first { --side: var(--first) }
.second { --side: var(--second) }

.scores { display: grid; gap: .35rem; margin: 0 }
.scores > div { display: grid; grid-template-columns: 1fr 1fr; gap: 0 3px }
dt { grid-area: 1 / 1 / 2 / 3; color: var(--muted-foreground); font-size: .75rem; font-weight: 400; text-align: center }
dd { position: relative; grid-row: 2; margin: 0 }

.track { display: flex; height: 7px; border-radius: 4px; background: var(--secondary) }
.first .track { justify-content: end }
.bar { border-radius: 4px; background: var(--side); transition: width .2s }

.level { position: absolute; bottom: 7px; color: var(--side); font-size: .75rem; font-weight: 600 }
.first .level { left: 0 }
.second .level { right: 0 }

.months { display: grid; grid-template-columns: repeat(12, 1fr); color: var(--muted-foreground); font-size: .72rem; text-align: center }
.months > div { display: grid; gap: 3px; padding: 4px 1px 1px }
.months span { height: 7px; border-radius: 4px; background: var(--secondary) }
.months .open { background: var(--side) }
.months .shared { background: var(--success-soft); color: var(--success); font-weight: 700 }
