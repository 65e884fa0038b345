.help { width: min(44rem, 100vw - 2rem); font-size: 0.9rem; }
p { color: inherit; }
h2 { outline: none; }

.terms { display: grid; grid-template-columns: max-content 1fr; gap: 0.3rem 1rem; }
.terms dt, .terms dd { margin: 0; }
.terms dt { color: var(--foreground); font-weight: 600; }
