path { fill: none; stroke: #fff }
.cross-line { stroke-width: 3; vector-effect: non-scaling-stroke }
.chalk { stroke-width: 0.2; stroke-dasharray: 0.5; opacity: 0.7 }
.arrow { stroke-width: 0.5; opacity: 0.7 }

.sign rect { fill: var(--sign); stroke: #fff; stroke-width: 1.5 }
.sign text { fill: #fff; font-size: 13px; font-weight: 700; text-anchor: middle }
.sign-plain { --sign: #fffdf6 }
.sign-line { --sign: var(--line) }
:is(.sign-plain, .sign-line) text { fill: var(--ink) }
.sign-dark { --sign: var(--ink) }
.sign-accent { --sign: #28549c }
.sign-lost { --sign: #b92c22 }
.sign-gained { --sign: #1c7143 }
