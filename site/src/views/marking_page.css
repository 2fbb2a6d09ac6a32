fieldset { display: grid; grid-template-columns: repeat(3, 1fr); gap: 0.4rem; margin: 0; padding: 0; border: 0 }
legend { margin-bottom: 0.4rem; padding: 0; font-weight: 400 }
fieldset label { padding: 0.4rem 0.5rem; border: 1px solid var(--border); border-radius: 0.6rem; background: var(--card) }
fieldset label:has(:checked) { border-color: var(--primary) }
fieldset strong { display: block; font-size: 1.05rem }
.back { align-self: start }

form { display: grid; gap: 0.7rem; margin: 0 }
footer button:not(.icon) { padding-inline: 0.4rem }
.nail { flex: 0 1 11.5rem }

.extra { display: flex; gap: 0.3rem; align-items: end }
.extra label { flex: 1; min-width: 5.5rem }
.extra button { padding-inline: 0.55rem }

ul.nails { display: flex; flex-wrap: wrap; gap: 0.35rem; padding: 0 }
.nails li { margin: 0 }

@container notebook (max-width: 23.5rem) {
  fieldset label { gap: 0.2rem; padding-inline: 0.15rem }
  fieldset strong { font-size: inherit }
  .nail { flex: 2 }
  .extra { flex-wrap: wrap }
  .extra label { flex-basis: 100% }
  .extra button { flex: 1 }
}

/* Three constants no longer fit side by side. */
@container notebook (max-width: 20rem) {
  fieldset { grid-template-columns: 1fr }
  fieldset label { gap: 0.5rem; padding-inline: 0.5rem }
  fieldset span { display: flex; flex: 1; justify-content: space-between }
}
