@import "stet/look";

@palette { color: #4a48b8; gray: warm }

:root {
  --font-heading: Charter, "Bitstream Charter", "Iowan Old Style", Georgia, serif;
  --font-size: 15px;
  --allowed: light-dark(#116650, #74d8b5);
  --rejected: light-dark(#a63a17, #ffa585);
}

h1, h2, h3 { overflow-wrap: anywhere }
.logo { width: 2rem; height: 2rem; flex: none }
.logo rect { fill: var(--primary) }
.logo path { fill: none; stroke: var(--primary-foreground); stroke-width: 2.4; stroke-linecap: round }
.own-name { max-width: 20vw; overflow: hidden; text-overflow: ellipsis; white-space: nowrap }
.short-form { max-width: 28rem }

.tiles {
  display: grid;
  grid-template-columns: repeat(auto-fill, minmax(min(18rem, 100%), 1fr));
  gap: 1rem;
  padding: 0;
  list-style: none;
}

.tight { --gap: 0.4rem }
.title-row { display: flex; align-items: center; gap: 0.15rem }
.title-row > :first-child { flex: 1; min-width: 0; margin: 0 }
dialog.editor { width: 36rem }

/* Verdicts and examples */
.verdict-allowed { --verdict: var(--allowed) }
.verdict-rejected { --verdict: var(--rejected) }
.verdict-allowed, .verdict-rejected {
  --verdict-tint: color-mix(in srgb, var(--verdict) 13%, var(--card));
}

.badge.verdict { background: var(--verdict-tint); color: var(--verdict) }
.example-code { border: 1px solid var(--border); border-radius: var(--radius); overflow: hidden }

/* A study's tabs */
.study-panel, .study-panel > section { display: grid; grid-template-columns: minmax(0, 1fr); gap: 1rem }
.study-panel > section { margin-top: 1rem }
.study-panel > .alert { overflow-wrap: anywhere }

/* Designing */
.theories { grid-template-columns: repeat(auto-fill, minmax(min(13rem, 100%), 1fr)); gap: 0.75rem }
.theories > li { padding: 0.75rem 1rem; overflow-wrap: anywhere }
.theories > li > p { margin-top: 0.25rem; font-size: 0.9em }
.verdict-table { --example-width: min(20rem, 70vw); --columns-start: calc(var(--example-width) + 1.5rem) }
.verdict-table th { white-space: normal }
.example-cell { display: grid; gap: 0.3rem; min-width: var(--example-width); padding-block: 0.5rem }

/* On a narrower screen each row is a card, which has a name beside each verdict. */
@media screen and (width > 48rem) {
  /* The names stay at the top of this box. It's last on the page, and leaves room for its footer
     and the page's margin, so its top never scrolls under the bar. */
  .verdict-table {
    max-height: calc(100dvh - var(--look-bars) - 8rem);
    margin-inline: 0;
    padding-inline: 0;

    /* The keyboard doesn't stop on a verdict that's under the names or the examples. */
    scroll-padding-block-start: 13rem;
    scroll-padding-inline-start: var(--columns-start);
  }

  .verdict-table th { padding-block: 0.4rem; vertical-align: bottom }

  /* However long an example is, its verdicts are level with its label. */
  .verdict-table td { vertical-align: top }
  .verdict-table td:not(:first-child) { padding-top: 0.75rem }

  /* As a column slides under the examples, its name is the last of it to go. */
  .verdict-table th:not(:first-child) > span {
    position: sticky;
    inset-inline-start: var(--columns-start);
    display: block;
    width: max-content;
    max-width: 6.5rem;
    overflow-wrap: anywhere;
  }
}

.verdict-picker {
  display: inline-flex;
  padding: 2px;
  border: 1px solid var(--border);
  border-radius: 2rem;
}

.verdict-picker.missing { border: 1px dashed var(--muted-foreground) }

.verdict-picker button {
  display: grid;
  place-items: center;
  width: 2.1rem;
  height: 1.9rem;
  border-radius: 2rem;
  color: var(--muted-foreground);
}

.verdict-picker button:hover { background: var(--verdict-tint) }
.verdict-picker button[aria-pressed=true] { background: var(--verdict); color: var(--card) }

/* The list of studies */
.study-tile { position: relative; display: grid; grid-template: 1fr auto / 1fr auto; gap: 1.25rem 0.5rem }
.study-tile:hover { border-color: var(--primary) }
.study-tile h3 { grid-column: 1 / -1; font-size: 1.25rem }
.study-tile p { overflow-wrap: anywhere }
.study-tile a { color: inherit; text-decoration: none }
.study-tile a::after { content: ""; position: absolute; inset: 0 }

/* Handing over */
.incoming-offers > ul { padding: 0 }
.incoming-offers h3 { font-size: 1.25rem }
.offer { display: flex; flex-wrap: wrap; align-items: center; gap: 0.75rem 1rem }
.offer > :first-child { flex: 1 1 14rem; min-width: 0; max-width: none; margin: 0; overflow-wrap: anywhere }

/* Taking part */
.questionnaire { width: 100%; max-width: 42rem; margin-inline: auto }
.questionnaire > .card { padding: clamp(1rem, 4vw, 2rem) }
.questionnaire, .question, .question hgroup { outline: none }
.question h2 { font-size: 1.6rem }
.question .example-code * { font-size: 1.1rem; line-height: 1.7 }
.written { white-space: pre-line; overflow-wrap: anywhere }
.terms { display: grid; gap: 0.5rem; padding: 1rem 0 0; border-top: 1px solid var(--border) }
.terms li { display: flex; gap: 0.6rem; align-items: center }
.eyebrow { color: var(--primary-text); font-size: 0.8rem; font-weight: 600; letter-spacing: 0.05em }
.choices { display: grid; grid-template-columns: 1fr 1fr; gap: 0.75rem }
.choices > button { height: 3.5rem; color: var(--verdict); font-size: 1.1rem }

.choices > button[aria-pressed=true] {
  border-color: var(--verdict);
  background: var(--verdict-tint);
  box-shadow: inset 0 0 0 2px var(--verdict);
}

.ending { justify-items: center; align-items: center; text-align: center }
.ending > svg { width: 2.5rem; height: 2.5rem; color: var(--primary-text) }
.withdraw { margin-inline: auto; color: var(--muted-foreground) }

/* Results */
.bars { display: grid; grid-template-columns: fit-content(35%) 1fr auto auto; gap: 0.6rem 1rem; padding: 0 }
.bars > li { display: grid; grid-column: 1 / -1; grid-template-columns: subgrid; align-items: center }
.bars .number { text-align: end }
.bar-name { overflow-wrap: anywhere }
.bar-track { height: 1.6rem; border-radius: 0.3rem; background: var(--muted) }
.bar-fill { height: 100%; border-radius: inherit; background: var(--primary); transition: width 0.4s }
.tied, :not(.tied) + .at-none { padding-top: 0.6rem; border-top: 1px dashed var(--border) }
:is(.tied, .at-none) .bar-name { font-style: italic }
:is(.tied, .at-none) .bar-fill { background: var(--muted-foreground) }
.footnote { font-size: 0.9em; overflow-wrap: anywhere }
.held-up h3 { font-size: 1.2rem; font-weight: normal }
.data-table .wrap { min-width: 12rem; overflow-wrap: anywhere }
.reason { white-space: pre-wrap }

/* Signing in */
.sign-in { width: 100%; max-width: 24rem; margin-inline: auto }
.signed-out { visibility: hidden }
.sign-in-again { width: 26rem; border: 0; background: none; box-shadow: none }
.sign-in-again[open] { display: grid; gap: 1rem }
.sign-in-again > .row { order: -1 }
.sign-in-again::backdrop { background: var(--background) }
fieldset[name=code] { display: contents }
