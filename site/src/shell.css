.brand { white-space: nowrap }
.name { max-width: 11rem; overflow: hidden; text-overflow: ellipsis }

/* A coordinator has seven screens, which fit a tablet's bar only without their icons or the app's name. */
@media (width < 74rem) {
  .name { display: none }
}
@media (48rem <= width < 74rem) {
  nav :global(svg) { display: none }
}
@media (48rem <= width < 64rem) {
  .brand span { display: none }
  nav a { padding-inline: 0.4rem; font-size: 0.93rem }
  .row { gap: 0 }
  .row a { padding-inline: 0.25rem }
}
