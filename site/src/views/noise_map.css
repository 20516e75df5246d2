.band-46 { --band: light-dark(#fff7e0, #22232e); }
.band-49 { --band: light-dark(#ffeec5, #2b283b); }
.band-52 { --band: light-dark(#fee1ad, #392d48); }
.band-55 { --band: light-dark(#fdd09c, #4b3252); }
.band-58 { --band: light-dark(#fabb90, #61385a); }
.band-61 { --band: light-dark(#f4a389, #793f5e); }
.band-64 { --band: light-dark(#e98b86, #93495f); }

.bands { pointer-events: none; }
.band { fill: var(--band); fill-rule: evenodd; }

.scale { display: inline-flex; align-items: center; gap: 0.4rem; }
.swatches { display: inline-flex; border-radius: 4px; overflow: hidden; print-color-adjust: exact; }
.swatch { padding-inline: 0.3rem; background: var(--band); color: var(--foreground); }
