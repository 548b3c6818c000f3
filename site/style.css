@import "stet/look";

@palette { color: #f2b24c; gray: warm }

:root {
  --font-heading: "Iowan Old Style", "Palatino Linotype", Georgia, serif;
  --deck: #1d1719;
  --panel: #2a2224;
  --amber: #ffc65c;
}

body { background: var(--deck) }

.game {
  display: grid;
  gap: 12px;
  max-width: 1560px;
  margin: auto;
  padding: 10px 16px 16px;
}

h1 { font-size: 1.5rem }
