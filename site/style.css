@import "stet/look";

@palette { color: #ff9d7e; gray: cool }

:root {
  --paper: #123f80;
}

html, body { background: var(--paper); overflow: hidden }

main { position: fixed; inset: 0 }

canvas { position: absolute; inset: 0; width: 100%; height: 100%; touch-action: none; cursor: crosshair }
