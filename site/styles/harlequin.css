/* The Harlequin himself. */

.coat { fill: #371845; stroke: var(--outline); stroke-width: 4; }
.lining { fill: var(--lining); }
.quilting { fill: none; stroke: #5a3568; stroke-width: 2; stroke-dasharray: 6 5; }
.piping { fill: none; stroke: #a8741c; stroke-width: 7; }
.piping.twist { stroke: #f6d27a; stroke-dasharray: 7 5; }
.motley { fill: var(--base); }
.dag, .hat { stroke: var(--outline); stroke-width: 3; stroke-linejoin: round; }

.sleeve, .sleeve-edge, .sleeve-shadow { fill: none; stroke-width: 84; stroke-linejoin: round; }
.sleeve-edge { stroke: var(--outline); stroke-width: 92; }

/* The sleeves are dimmed, so that nobody tries to skate on them. */
.sleeve-shadow { stroke: var(--lining); opacity: 0.5; transition: opacity 0.6s; }
.cheering .sleeve-shadow { opacity: 0; }

.linen { fill: #f8f0e3; stroke: #9c8794; stroke-width: 2; }
.face { fill: #fbe3cf; stroke: var(--outline); stroke-width: 3; }
.rouge { fill: #e5566a; }
.mask, .pupils { fill: #160a1c; }
.eye { fill: #fff; }
.mouth { fill: #8f1029; stroke: #c81f3e; stroke-width: 4; stroke-linejoin: round; }
.hatband { fill: none; stroke: #f6d27a; stroke-width: 11; stroke-linecap: round; }
.bell { fill: #f6c445; stroke: #6b4208; stroke-width: 2; }

.nodding { transform-origin: 300px -60px; rotate: -4deg; transition: rotate 0.25s; }
.startled .nodding { rotate: 5deg; }
.delighted .nodding { rotate: 0deg; }
