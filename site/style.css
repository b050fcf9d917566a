@import "stet/look";

@palette { color: #a23a22; gray: warm }

:root {
  --paper: #f7efdb;
  --ink: #2a211a;
}

body { background: var(--paper); color: var(--ink) }
.sheet { display: grid; grid-template-columns: repeat(4, 1fr); gap: 1rem }
