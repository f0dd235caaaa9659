.lane { position: absolute; left: 0; right: 0; display: flex; align-items: center; transition: top 0.25s; }

/* What takes the focus is scrolled clear of the head, with room for a caption above it and for the
   − and + below. */
.lane :global(.handle), .lane :global(.gap button) {
  scroll-margin: calc(var(--head-height) + var(--caption-room) + 1px) 0 25px;
}
