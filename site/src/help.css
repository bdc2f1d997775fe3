.help { width: min(38rem, 100vw - 24px); max-width: none; line-height: 1.35 }
h2:focus { outline: 0 }
p { margin-top: 8px; color: inherit }
h3 { margin: 16px 0 0; font-size: 1.05rem }
ol { list-style: upper-alpha; --side: var(--ink) }
ol, ul { margin: 4px 0 0; padding-inline-start: 1.5em }
li { margin-block: 2px }
li b { color: var(--side) }
code { white-space: nowrap }

svg { display: block; flex: none; width: min(100%, 26rem); height: auto; margin: 14px auto; outline: 1px solid var(--ink) }
circle { fill: var(--ink); stroke: var(--paper); stroke-width: 3 }
text { fill: var(--paper); font-size: 26px; font-weight: 700; text-anchor: middle }
