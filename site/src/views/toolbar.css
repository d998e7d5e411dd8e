/* Leaving a field can change this label, which mustn't move the button that's being pressed. */
.system { width: 11rem }
.chosen { flex: 1; text-align: start }
.country { padding-block: 0.35rem }
