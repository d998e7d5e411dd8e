.name { width: 100%; min-width: 0; padding-inline: 0.4rem; font-weight: 600 }
.name:not(:hover, :focus) { border-color: transparent; background: none; box-shadow: none }
