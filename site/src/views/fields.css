.slider { display: flex; align-items: center; gap: .6rem; min-height: 1.75rem }
.slider input { flex: 1; min-width: 0 }
.slider span { min-width: 4.8rem; font-size: .85rem; font-weight: 600; font-variant-numeric: tabular-nums; text-align: right }
