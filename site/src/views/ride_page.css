footer button { padding-inline: 0.6rem }

@container notebook (max-width: 23.5rem) {
  footer button { padding-inline: 0.4rem }
}
