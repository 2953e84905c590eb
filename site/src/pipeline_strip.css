.strip {
  padding: 2.6rem 1.25rem 0.6rem;
  border-radius: 0.75rem;
  background: var(--yard);
  isolation: isolate;
}
.pipe {
  position: relative;
  height: 0.55rem;
  margin: 0 0.5rem 0.4rem;
  border-radius: 1rem;
  background: linear-gradient(#c3c8cd, #7d838a);
}

/* A marker is a stake with a head. Its height and shape say what its color does. */
.marker {
  position: absolute;
  bottom: 100%;
  width: 1rem;
  height: 1.2rem;
  translate: -50%;
  background: linear-gradient(currentColor 0 0) center / 2px 100% no-repeat;
}
.marker::before {
  content: "";
  position: absolute;
  inset: 0 0.1rem auto;
  aspect-ratio: 1;
  border-radius: 50%;
  background: currentColor;
  outline: 1.5px solid var(--yard);
}
.marker:hover::before { scale: 1.3 }
.marker.success { color: light-dark(#4c8a3f, #7fc06f) }
.marker.warning { z-index: 1; height: 1.6rem; color: light-dark(#c98a12, #e8b54a) }
.marker.warning::before { border-radius: 2px }
.marker.danger { z-index: 2; height: 2rem; color: light-dark(#c62f26, #ff7a6e) }
.marker.danger::before { border-radius: 2px; rotate: 45deg }
