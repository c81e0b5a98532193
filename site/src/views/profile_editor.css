.profile { display: grid; gap: .35rem; outline: none }
header { display: flex; align-items: center; justify-content: space-between }
h3 { margin: 0; font-size: .98rem }

.quality { display: flex; align-items: start; gap: .15rem }
.fields { display: grid; flex: 1; grid-template-columns: minmax(0, 1fr) auto; gap: .25rem .35rem }
.fields select { width: 100%; min-width: 0; font-size: .85rem; text-overflow: ellipsis }
.fields > :global(.slider), .fields > :only-child { grid-column: 1 / -1 }

.fitting { color: var(--muted-foreground); font-size: .78rem; line-height: 1.4 }
