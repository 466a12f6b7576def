.arranger { overflow: clip }
.choices { display: flex; flex-wrap: wrap; gap: 0.4rem; margin: 0.7rem 0.9rem; outline: none }
.choices p { margin: 0 }
.choices > button:not(.small) { flex: 1 }
[aria-pressed="true"] { border-color: var(--light); color: var(--light) }
.fields { display: grid; grid-template-columns: 1fr 1fr; gap: 0.5rem 0.6rem; align-items: end; padding: 0.7rem 0.9rem; border-top: 1px solid #ffffff1a }
.fields :is(label, input, select) { min-width: 0; width: 100%; margin: 0 }

/* It has room for two lines, so that no field moves, and stays in view above whichever is in use. */
.notice { position: sticky; top: 0; z-index: 1; display: grid; min-height: 3.6rem; border-bottom: 1px solid #ffffff1a; background: var(--card); outline: none }
.notice p { display: flex; align-items: center; margin: 0; padding: 0.3rem 0.9rem }
.refusal { background: #f2607e33; color: #ffd3dc }
