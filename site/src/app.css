.shop { display: grid; grid-template-columns: minmax(0, 1fr) 23rem; height: 100dvh }

/* The wall is set in a wooden case. */
.cabinet {
  min-height: 0;
  padding: 10px;
  background: linear-gradient(#5a371f, #3d2414);
  box-shadow: inset 0 0 0 1px #0008, inset 0 0 0 3px #ffffff12;
}

.counter {
  display: flex;
  flex-direction: column;
  gap: 0.9rem;
  padding: 0.9rem 1.25rem;
  overflow-y: auto;
}

.counter > :global(*) { flex-shrink: 0 }
