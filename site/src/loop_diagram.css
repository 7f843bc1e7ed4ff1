.felt { overflow: hidden; border-radius: var(--radius); background: var(--felt); print-color-adjust: exact }
svg { display: block; width: 100%; height: auto }

.track { fill: #0002; stroke: #f6efdc66; stroke-width: 3 }
.arrow, circle { fill: var(--ivory) }
text { fill: var(--ivory); font-size: 14px }
.who { font-size: 15px; font-weight: 700 }
.left text { text-anchor: end }
.bottom text { text-anchor: middle }
.mine :is(circle, text, .arrow) { fill: var(--gold) }

.color-0 { fill: #c23b2b }
.color-1 { fill: #2c5fae }
.color-2 { fill: #23803f }
.color-3 { fill: #7445a8 }
.color-4 { fill: #c26410 }
.color-5 { fill: #33302e }

/* On a phone, this keeps the zoom buttons off the last labels. */
@media (max-width: 36rem) {
  .felt svg { padding-bottom: 2.25rem }
}
