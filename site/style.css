@import "stet/look";

@palette { color: #3f5a3c; gray: warm }

canvas { display: block; width: 100%; aspect-ratio: 4 / 3; }
