.lane { position: absolute; left: 0; right: 0; display: flex; align-items: center; transition: top 0.25s; }

/* The focus shouldn't land under the ruler and the chart. */
.lane :global(.handle), .lane :global(.gap button) { scroll-margin: 165px 0 25px; }
