.band { display: grid; grid-template-columns: 5.5rem auto minmax(0, 1fr) 2.25rem; gap: 0.5rem; align-items: center }
.rule { display: grid; grid-template-columns: repeat(2, minmax(0, 1fr)); gap: 0.4rem 0.6rem; padding: 0.3rem 0.7rem 0.7rem; border-radius: var(--radius); background: var(--paper) }
.heading { display: flex; grid-column: 1 / -1; margin-inline: -0.4rem }
label { margin: 0; row-gap: 0.15rem; font-size: 0.8rem; font-weight: 400 }
select { width: 100% }
.aside { align-self: end; padding-bottom: 0.4rem }
