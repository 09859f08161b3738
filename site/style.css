@import "stet/look";

@palette { color: #0f5c6e; gray: neutral }

:root {
  --radius: 8px;
  --paper: light-dark(#f4f1ea, #14191b);
  --sheet: light-dark(#fff, #1f2629);
  --background: var(--sheet);
  --steel: light-dark(#123c48, #1c4d5b);
  --well: light-dark(#e9e4d9, #191f22);
  --tarmac: light-dark(#4b5256, #3a4347);
  --pale-steel: light-dark(#5d7178, #3d4c52);
  --storage: light-dark(#c96f12, #f0a04b);
  --line: light-dark(#2470c2, #6cb0f5);
  --truck: light-dark(#9a45b5, #d194e6);
  --signal: #ffc53d;
  --costly: light-dark(#b3261e, #ff9d94);
  --warned: light-dark(#8a5300, #ffc53d);
  --safe: light-dark(#1d6f42, #7fd6a2);
  --stencil: ui-monospace, "Liberation Mono", monospace;
  --ribs: repeating-linear-gradient(90deg, #ffffff12 0 5px, #00000018 5px 7px, transparent 7px 11px);
}

html, body { background: var(--paper); font-variant-numeric: tabular-nums }

/* Each kind of charge has one color, wherever it's shown. */
.kind-storage { --kind: var(--storage) }
.kind-line { --kind: var(--line) }
.kind-truck { --kind: var(--truck) }

.masthead {
  display: flex;
  flex-wrap: wrap;
  align-items: center;
  gap: 0.5rem 0.75rem;
  padding: 0.7rem 1.25rem;
  color: #fff;
  background: #0d2f39;

  .logo { width: 2rem; height: 2rem; color: var(--signal) }
  hgroup { gap: 0 }
  h1 { margin: 0; font-size: 1.05rem; color: inherit }
  hgroup p { margin: 0; font-size: 0.8rem; color: #b5d0d7 }
  [role="tablist"] { gap: 0.15rem; margin: 0 0 0 2rem; border: 0; box-shadow: none }
  [role="tab"] { margin: 0; padding: 0.45rem 0.8rem; color: #cfe1e6; border: 0; border-radius: 6px; box-shadow: none }
  [role="tab"]:hover { color: #fff; background: #ffffff1a }
  [role="tab"][aria-selected="true"] { color: #2b1f00; background: var(--signal) }
  :focus-visible { outline-color: #fff }
  .tools { display: flex; margin-left: auto }
  .tools > button { color: inherit }
  .tools > button:hover:enabled { background: #ffffff22 }
}

@media (width < 56rem) {
  .masthead {
    padding-inline: 0.75rem;

    hgroup { flex: 1; min-width: 0 }
    h1 { font-size: 0.95rem }
    [role="tablist"] { order: 1; width: 100%; gap: 0; margin: 0 }
    [role="tab"] { flex: 1 0 auto; justify-content: center; padding-inline: 0.4rem }
  }
}

.app > main { max-width: 110rem; margin-inline: auto; padding: 1.1rem clamp(0.75rem, 2vw, 1.25rem) 3rem }

.figures {
  display: flex;
  flex-wrap: wrap;
  gap: 0.5rem 2rem;
  margin: 0;

  dt { font-size: 0.8rem; font-weight: 400; color: var(--muted-foreground) }
  dd { margin: 0; font-size: 1.65rem; font-weight: 700; line-height: 1.25 }
}

@media (width < 34rem) {
  .figures {
    gap: 0.5rem 0.8rem;

    dt { font-size: 0.7rem }
    dd { font-size: 1.35rem }
  }
}

.fields { display: grid; grid-template-columns: repeat(auto-fill, minmax(10.5rem, 1fr)); gap: 0.75rem; align-items: start }

.toolbar { display: flex; flex-wrap: wrap; align-items: center; justify-content: space-between; gap: 0.75rem 2rem }

[role="tabpanel"] { padding: 0 }
.panel { padding: 1rem; border-radius: var(--radius); background: var(--sheet); box-shadow: 0 1px 2px #0002 }
.stencil { font-family: var(--stencil); font-weight: 700 }
.note { margin: 0; font-size: 0.85rem; color: var(--muted-foreground) }
.toolbar .row > button:not(.primary) { background: var(--sheet); box-shadow: 0 1px 2px #0003 }
.wide-dialog { width: min(44rem, 100vw - 1rem); max-width: none }

/* A dialog's buttons come at its end, and a sheet has more along its top. So while one is open, the
   toasts keep to the window's upper half, below that top row. The newest comes first. The widget
   moves its list into the topmost dialog, which is how this finds it. */
:modal .toasts {
  --toasts-inset: 4rem auto auto 1rem;
  max-height: min(50dvh - 4rem, 14rem) !important; /* The widget sets its own inline. */
  overflow-y: auto;
}
