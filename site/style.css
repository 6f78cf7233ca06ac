@import "stet/look";

@palette { color: #1f7a45; gray: warm }

.stage { width: 1000px }
.map { display: block; width: 100% }
