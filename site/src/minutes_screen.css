.minutes { display: grid; grid-template-columns: minmax(0, 1fr); gap: 2rem; align-items: start }

@media screen and (width >= 60rem) {
  .minutes { grid-template-columns: minmax(0, 1fr) 22rem }
  .margin { order: 1 }
}

/* The secretary needs the room's buttons in reach, however long the minutes get. */
@media screen and (width >= 60rem) and (height >= 40rem) {
  .margin { position: sticky; top: 4.5rem; max-height: calc(100dvh - 5.5rem); overflow-y: auto }
}

@media (width >= 36rem) {
  .new-business { margin-inline-start: 3.45rem }
}
