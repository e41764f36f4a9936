.roster { display: grid; grid-template-columns: minmax(0, 1fr); gap: 0.5rem; padding: 0.5rem 0.75rem 0 }
.players { max-height: max(22rem, 100dvh - 20rem); font-size: 0.9rem }
.standing { display: flex; align-items: center; gap: 0.4em }
