.target { display: flex; flex: 1 1 20rem; flex-wrap: wrap; gap: 0.4rem 0.75rem; align-items: end }
label { gap: 0.15rem; font-size: 0.75rem }
input { width: 11rem }

.answer { display: flex; flex: 1 1 14rem; gap: 0.6rem; align-items: center; font-size: 0.8125rem }
.answer:has(span) { min-height: 2.25rem }
