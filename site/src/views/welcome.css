.welcome {
  --land-height: 66%;
  position: relative;
  isolation: isolate;
  display: flex;
  flex: 1;
  flex-direction: column;
  gap: 1rem;
  align-items: center;
  justify-content: center;
  padding: 1rem 1rem clamp(1rem, 100vh - 40rem, 18vh);
  text-align: center;
}
h1 { margin: .2rem 0; font-size: clamp(2.2rem, 6vw, 4rem); line-height: 1.1; text-shadow: 0 3px 0 #0004; }
h2 { font-size: 1.4rem; text-shadow: 0 1px 6px #000a; }
hgroup p { color: var(--wool); font-size: 1.1rem; }
.welcome .kicker { color: var(--gold); font-size: .78rem; font-weight: 700; letter-spacing: .12em; text-transform: uppercase; }
.notice { margin: 0; padding: .4rem 1rem; border-radius: 12px; background: var(--panel); }
.primary { height: auto; min-height: 3rem; max-width: 100%; padding: .4rem 2rem; white-space: normal; overflow-wrap: anywhere; font-size: 1.1rem; font-weight: 700; }
.rivals { display: grid; grid-template-columns: repeat(4, minmax(0, 16rem)); gap: 1rem; }
.challenge {
  display: grid;
  gap: .15rem;
  align-content: start;
  padding: .9rem 1rem;
  border: 1px solid var(--line);
  border-bottom: 4px solid var(--cloth);
  border-radius: 14px;
  background: var(--panel);
  backdrop-filter: blur(6px);
  text-align: center;
  transition: translate .15s;
}
.challenge:is(:hover, :focus-visible) { --snip: snip; translate: 0 -4px; border-color: var(--thread); }
.challenge svg { width: 100%; height: clamp(6rem, 19vh, 11rem); }
strong { font: 700 1.15rem var(--font-heading); }
.manner { color: var(--faded); font-size: .88rem; }

@variant narrow {
  .welcome { padding-bottom: 1.5rem; }
  .rivals { grid-template-columns: minmax(0, 26rem); gap: .6rem; }
  .challenge { grid-template-columns: 5.5rem 1fr; column-gap: .8rem; padding: .6rem; text-align: start; }
  .challenge svg { grid-row: span 3; height: 5.5rem; }
}
