/* The label reaches past its box, so that a near miss ticks the row and doesn't open it. */
.tick { position: relative; z-index: 1; display: flex; justify-content: center }
.tick::before { content: ""; position: absolute; inset: -0.7rem -0.5rem -0.7rem -0.7rem }
