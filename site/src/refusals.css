/* It has room for two lines, so that no field moves, and stays in view above whichever is in use. */
.notice { position: sticky; top: 0; z-index: 1; display: grid; min-height: 3.6rem; border-bottom: 1px solid #ffffff1a; background: var(--card); outline: none }
p { display: flex; align-items: center; margin: 0; padding: 0.3rem 0.9rem }
.refusal { background: #f2607e33; color: #ffd3dc }

/* They come and go in the middle of a press, so they mustn't move what's being pressed or get in its way. */
.reasons { display: grid; background: var(--card); pointer-events: none }
.notice .reasons { position: absolute; inset: 0 0 auto; min-height: 100% }
.notice:has(.reasons) > p { visibility: hidden }
[popover] { inset: auto 0.5rem 0.5rem; width: fit-content; margin: 0 auto; padding: 0; border: 1px solid #f2607e; border-radius: 0.55rem }
.anchor { display: contents }
