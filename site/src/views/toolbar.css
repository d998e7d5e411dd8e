.system { width: 11rem }
.chosen { flex: 1; text-align: start }
.country { padding-block: 0.35rem }
