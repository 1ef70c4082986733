@import "stet/look";

@palette { color: #ff8a3d; gray: warm }

.game { max-width: 900px }
