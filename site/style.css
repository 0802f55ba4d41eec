@import "stet/look";

@palette { color: #4a48b8; gray: warm }

:root {
  --font-heading: Charter, "Bitstream Charter", "Iowan Old Style", Georgia, serif;
  --font-size: 15px;
}

h1, h2, h3 { overflow-wrap: anywhere }
.logo { width: 2rem; height: 2rem; flex: none }
.logo rect { fill: var(--primary) }
.logo path { fill: none; stroke: var(--primary-foreground); stroke-width: 2.4; stroke-linecap: round }
.short-form { max-width: 28rem }

.tiles {
  display: grid;
  grid-template-columns: repeat(auto-fill, minmax(min(18rem, 100%), 1fr));
  gap: 1rem;
  padding: 0;
  list-style: none;
}

/* Signing in */
.sign-in { width: 100%; max-width: 24rem; margin-inline: auto }
.signed-out { visibility: hidden }
.sign-in-again { width: 26rem; border: 0; background: none; box-shadow: none }
.sign-in-again[open] { display: grid; gap: 1rem }
.sign-in-again > .row { order: -1 }
.sign-in-again::backdrop { background: var(--background) }
fieldset[name=code] { display: contents }
