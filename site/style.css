@import "stet/look";

@palette { color: #f0b64a; gray: warm }

body { background: #261a2b; }

#board { width: min(100vw, 100dvh); touch-action: none; }
