/* Where the toaster goes, in each of the page's layouts, is in style.css. */
#toaster {
  width: 100%;
  aspect-ratio: 5 / 4;
  border-radius: 18px;
  box-shadow: 0 0 0 3px var(--ink);
  touch-action: none;
  user-select: none;
}

#toaster.aiming {
  cursor: pointer;
}
