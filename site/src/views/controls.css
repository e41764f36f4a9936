header { display: flex; align-items: center; gap: 0.3rem; margin: -0.3rem -0.5rem -0.5rem }
h2 { flex: 1; margin: 0; font-size: 1.15rem }

/* The problem shares the label's line, so that nothing moves under the pointer when it goes. */
label { position: relative }
label small { position: absolute; top: 0; right: 0; max-width: 82%; overflow: hidden; text-overflow: ellipsis; white-space: nowrap }

.hint { display: grid; gap: 0.15rem }
.hint small { color: var(--faint) }
