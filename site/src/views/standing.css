#standing { padding-top: 0.6rem; border-top: 1px solid var(--border); font-weight: 600 }
.way-out { display: flex; flex-wrap: wrap; gap: 0.4rem 0.75rem; align-items: center; justify-content: space-between }
