@import "stet/look";

@palette { color: #c2416b; gray: warm }

.stage { height: 100dvh }
canvas { display: block; width: 100%; height: 100% }
