@import "stet/look";

@palette { color: #1f7a63; gray: warm }

:root {
  --ink: #3a261b;
}

.board { display: block; width: 640px; }
