.kept { white-space: nowrap }
.kept span { font-size: 0.85em }

/* The rows and cells are data_table's. The last row has the totals. */
.compared :global(td:has(.kept)) { background: var(--tint) }
.compared :global(tbody tr:last-child td) { border-top: 2px solid var(--input) }
