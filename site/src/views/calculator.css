.calculator {
  display: grid;
  grid-template-columns: minmax(0, 1fr) 6.5rem 5.5rem auto minmax(0, 1fr);
  gap: 0.75rem 1rem;
  align-items: start;
  padding: 1.1rem 1.4rem 1rem;
  border-radius: 14px;
  background: #12433c;
  color: #fff;
}

label { color: inherit; margin: 0 }
small { color: #bfe0d9 }
select, label :global(.input) { height: 3.2rem; width: 100%; background-color: var(--card); color: var(--foreground); font-size: 1.15rem }
label :global(.input input) { font: inherit; height: 100% }
.large :global(.input) { font-size: 1.8rem; font-weight: 600 }
.take-home :global(.input input) { color: var(--kept) }
select:focus-visible, label :global(.input:focus-within) { outline: 2px solid #ffd98a; outline-offset: 2px }

.extras { display: grid; grid-template-columns: repeat(3, minmax(0, 1fr)); gap: 0.75rem 1rem; grid-area: 2 / 1 / auto / 4 }
.extras label :global(.input) { height: 2.3rem; font-size: 1rem }

.direction { display: grid; margin-top: 2.4rem; font-size: 1.5rem; color: #ffd98a; transition: rotate 0.25s }
.direction.backward { rotate: 180deg }

@container (width < 44rem) {
  .calculator { grid-template-columns: 1fr 1fr; padding: 1rem }
  .large, .extras { grid-area: auto / 1 / auto / -1 }
  .direction { display: none }
}
