.badges { display: inline-flex; flex-wrap: wrap; max-width: 100%; gap: 0.3rem }
.badge { flex: 0 1 auto; max-width: 100%; height: auto; white-space: normal }
