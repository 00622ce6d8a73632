.slider { grid-template-columns: 6rem minmax(0, 1fr); align-items: center; font-weight: 400 }
input { width: 100%; min-height: 0; height: 1.5rem; accent-color: var(--glow) }
