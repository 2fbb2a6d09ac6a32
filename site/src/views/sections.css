ul.rides { padding: 0; list-style: none }
li { position: relative; margin: 0 }
li > button { position: absolute; top: 0.35rem; right: 0 }
li:has(> button) summary { margin-right: 6rem }
details .sum { margin-top: 0.5rem }
