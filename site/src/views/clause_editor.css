.segmented { display: flex }
.segmented button { flex: auto }
small { color: var(--muted-foreground); font-size: .78rem; line-height: 1.4 }
