label { width: fit-content; padding-block: 6px; font-size: 0.8rem; user-select: none }

/* The corner above the lanes' names is empty, so there it takes no height from the picture. */
@media (width >= 640px) {
  label { position: absolute; z-index: 1 }
}
