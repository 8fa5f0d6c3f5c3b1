.entrance { display: grid; grid-template-columns: repeat(auto-fit, minmax(min(20rem, 100%), 1fr)); gap: 2rem 4rem; align-content: center; align-items: center; max-width: 56rem; min-height: 90dvh; margin-inline: auto; padding: 1.5rem }
.wordmark { color: var(--primary-text); font-size: 1.7rem; font-weight: 700; letter-spacing: -.02em; line-height: 1.15 }

.truck-on-bridge { width: 100%; height: auto }
.water { fill: none; stroke: #5aa7d8; stroke-width: 3 }
.bridge { fill: var(--primary) }
.paint { fill: #f5b82e }
.window { fill: var(--background) }
.wheel { fill: #475262 }
.arm { fill: none; stroke: #e08a1e; stroke-width: 5; stroke-linecap: round; stroke-linejoin: round }
