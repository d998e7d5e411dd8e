.calculator {
  display: grid;
  grid-template-columns: minmax(0, 1fr) 6.5rem 5.5rem auto minmax(0, 1fr);
  gap: 0.75rem 1rem;
  align-items: start;
  padding: 1.1rem 1.4rem 1rem;
  border-radius: 14px;
  background: #12433c;
  color: #fff;
}

label { color: inherit; margin: 0 }
small { color: #bfe0d9 }
select, label :global(.input) { height: 3.2rem; width: 100%; background-color: var(--card); color: var(--foreground); font-size: 1.15rem }
label :global(.input input) { font: inherit; height: 100% }
.large :global(.input) { font-size: 1.8rem; font-weight: 600 }
.take-home :global(.input input) { color: var(--kept) }
select:focus-visible, label :global(.input:focus-within) { outline: 2px solid #ffd98a; outline-offset: 2px }

.salary { display: grid; grid-template-columns: minmax(0, 1fr); gap: 0.5rem 1rem; align-items: start }

.extras { grid-area: 2 / 1 / auto / 4; display: grid; grid-template-columns: repeat(auto-fit, minmax(8rem, 1fr)); gap: 0.75rem 1rem; align-items: start }
.extras label :global(.input) { height: 2.3rem; font-size: 1rem }

/* The figures' room is fixed, or a longer one would wrap the labels and move the whole page. */
#measures { grid-area: 2 / 5; display: grid; grid-template-columns: 1fr 7.5rem; gap: 0.25rem 0.75rem; align-items: baseline; margin: 0 }
dt, dd { margin: 0; color: inherit; font: inherit }
dt small { display: inline-block }
dd { font-size: 1.05rem; font-weight: 600; text-align: end; font-variant-numeric: tabular-nums; white-space: nowrap }

.direction { display: grid; margin-top: 2.4rem; font-size: 1.5rem; color: #ffd98a; transition: rotate 0.25s }
.direction.backward { rotate: 180deg }

/* The step stands beside the salary if that leaves the note on one line, and otherwise under it. */
@container (width >= 80rem) {
  .salary { grid-template-columns: minmax(0, 1fr) 7rem }
}

@container (width < 80rem) {
  .rounding { display: flex; gap: 0.5rem; align-items: center; white-space: nowrap }
  .rounding select { height: 2.3rem; width: 6.25rem; font-size: 1rem }
}

@container (width < 44rem) {
  .calculator { grid-template-columns: 1fr 1fr; padding: 1rem }
  .salary, .take-home, .extras, #measures { grid-area: auto / 1 / auto / -1 }
  .direction { display: none }
}
