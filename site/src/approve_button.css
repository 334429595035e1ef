/* It's under the list, so that it moves no row as it appears, and floats so that it's in reach. */
.approve-bar { position: sticky; bottom: 1rem; z-index: 4; width: fit-content }
.approve-bar button { box-shadow: 0 2px 10px rgb(0 0 0 / 0.25) }
@media (width <= 48rem) {
  .approve-bar { bottom: calc(4.5rem + env(safe-area-inset-bottom)) }
}
