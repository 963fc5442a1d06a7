@import "stet/look";

@palette { color: #c23b2b; gray: warm }

.stage { position: relative; width: 1280px; aspect-ratio: 1280 / 810 }
.stage canvas { position: absolute; inset: 0; width: 100%; height: 100% }
