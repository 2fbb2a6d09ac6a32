footer button { min-width: 0; padding-inline: 0.6rem; white-space: normal }

@media (max-width: 380px) {
  footer button { height: auto; padding-inline: 0.4rem }
}
