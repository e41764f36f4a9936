/* The map is as wide as it can be while the whole of it fits in the window. */
.crowd { container-type: inline-size; max-width: max(40rem, (100dvh - 18rem) * var(--shape)); width: 100%; margin-inline: auto }

.walker {
  position: absolute;
  z-index: 2;
  top: -0.75em;
  left: -0.58em;
  display: flex;
  transition: translate var(--stride) ease-in-out;
}

@media (prefers-reduced-motion: reduce) {
  .walker { transition: none }
}
