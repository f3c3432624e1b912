.choices { display: grid; grid-template-columns: repeat(7, minmax(0, 1fr)); gap: 0.35rem }
.choices button { padding: 0; border-radius: 16%; background: none; transition: translate 0.12s, rotate 0.12s }
.choices [aria-pressed="true"] { translate: 0 -6px; rotate: -5deg }
.choices:has([aria-pressed="true"]) [aria-pressed="false"] { opacity: 0.45 }

.piles { display: grid; grid-template-columns: repeat(3, minmax(0, 1fr)); gap: 0.6rem }
.piles :global(svg) { width: 3.6rem; height: auto; margin-bottom: 0.3rem }
.piles .chunky small { font-weight: 700 }

/* The choice depends on the requirements, so the dialog leaves them readable where there's room. */
@media (width > 56rem) {
  .exchange { width: min(36rem, 54vw); max-width: none; translate: max(-15rem, -20vw) 0 }
  .exchange::backdrop { background: #160f3355 }
}
