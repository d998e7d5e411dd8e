/* Leaving a field can change this label, which mustn't move the button that's being pressed. */
.system { width: 11rem; justify-content: space-between }
.country { padding-block: 0.35rem }
