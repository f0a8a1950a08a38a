@import "stet/look";

/* The blue is the indigo of Japanese cloth, and the red is the ink of a name seal. */
@palette { color: #274c8f; gray: warm }

:root { --seal: light-dark(#c2402a, #f0866f); --radius: 0.6rem }

.seal {
  display: inline-grid; place-content: center; flex: none; width: 2em; height: 2em;
  border-radius: 50%; background: var(--seal); color: var(--background);
}
.seal svg { width: 1.1em; height: 1.1em; color: inherit }

.tally { background: var(--destructive-fill); color: var(--destructive-foreground) }
.list small { white-space: normal }
.totals { margin-bottom: 1.5rem }
main > section { border-top: 1px solid var(--border) }

/* A tablet has no room for a coordinator's seven links unless the bar loses its trimmings. */
@media (48rem < width < 78rem) {
  .shell > header:has([href="/people"]) .brand-name { display: none }
}
@media (48rem < width < 68rem) {
  .shell > header:has([href="/people"]) nav svg { display: none }
}
@media (48rem < width < 58rem) {
  .shell > header:has([href="/people"]) { gap: 0.5rem; padding-inline: 1rem }
  .shell > header:has([href="/people"]) nav a { gap: 0.25rem; padding-inline: 0.35rem; font-size: 0.85rem }
}

/* On a phone, each link takes the width of its word, and the words shrink with the screen. */
@media (width < 26rem) {
  .shell > header:has([href="/people"]) nav a { flex: auto; min-width: 0; padding-inline: 0; font-size: 2.8vw }
}

/* Signing in */
.welcome { display: grid; justify-items: center; gap: 0.75rem; margin-block: 6vh 1.5rem; text-align: center }
.welcome > * { margin: 0 }
.welcome .seal { font-size: 1.8rem }
.sign-in { width: 100%; max-width: 24rem; margin-inline: auto }
.signed-out { visibility: hidden }
.sign-in-again { width: 26rem; border: 0; background: none; box-shadow: none }
.sign-in-again[open] { display: grid; gap: 1rem }
.sign-in-again > .row { order: -1 }
.sign-in-again::backdrop { background: var(--background) }
fieldset[name=code] { display: contents }

/* Forms */
.short-form { max-width: 28rem }
.form-dialog { width: 38rem }
.form-dialog > h2 { margin-bottom: 1rem }
.picker :is(label > *, input) { width: 100% }
.fields { display: grid; grid-template-columns: repeat(auto-fit, minmax(9.5rem, 1fr)); gap: 1rem }

/* An offer's card takes its color from how the offer stands. */
.offer { --tone: var(--primary-text); display: grid; gap: 0.9rem }
.offer:is([data-standing=overdue], [data-standing=no_chance]) { --tone: var(--destructive) }
.offer:is([data-standing=unsettled], [data-standing=last_chance]) { --tone: var(--warning) }
.offer[data-standing=met] { --tone: var(--success) }
.offer[data-standing=closed] { --tone: var(--muted-foreground) }
.offer :is(p, details), .report p { margin-block: 0 }
.offer > header { margin: 0; display: flex; align-items: start; gap: 1.25rem }
.offer .about { flex: 1; display: grid; gap: 0.25rem; align-self: center; min-width: 0 }
.offer h2 { font-size: 1.25rem; overflow-wrap: anywhere }
.count {
  display: grid; flex: none; place-content: center; justify-items: center; width: 6rem; height: 6rem;
  border-radius: var(--radius); color: var(--tone); font-size: 0.8rem; font-weight: 600;
  background: color-mix(in oklab, var(--tone) 10%, var(--card));
}
.count b { font-size: 2.9rem; line-height: 1 }
.count svg { width: 2.5rem; height: 2.5rem; margin-bottom: 0.25rem }
.advice {
  padding: 0.6rem 0.9rem; border-radius: var(--radius); font-weight: 500; max-width: none;
  background: color-mix(in oklab, var(--tone) 8%, var(--card));
}
.note { color: var(--muted-foreground); white-space: pre-line; overflow-wrap: anywhere }
.left-out { border-bottom: 0 }
.left-out > summary { color: var(--muted-foreground) }
.badges { display: inline-flex; flex-wrap: wrap; gap: 0.25rem }

/* Plans */
.plan { padding-bottom: 0.5rem }
.plan h2 { font-size: 1.25rem }
.plan h3 { margin: 0; font-size: 1rem; overflow-wrap: anywhere }
.plan > .list { margin-top: 0.5rem }
.plan .last-day, .stakes { font-size: 0.9rem }
.step, .stakes p { margin: 0; white-space: normal; overflow-wrap: anywhere }

/* Where rows become cards, the offers get the whole width. */
@media (width <= 48rem) {
  .registrations td:has(.stakes) { flex-basis: 100%; order: 1 }
  .registrations td:has(.reminded):not(:has(.reminded > *)) { display: none }
}

/* The sittings' tables line up with each other. */
@media (width > 48rem) {
  .registrations table { table-layout: fixed }
  .registrations th:first-child { width: 22% }
  .registrations th:nth-child(3) { width: 36% }
  .registrations th:last-child { width: 9rem }
  .registrations td { padding-block: 0.5rem; overflow-wrap: anywhere }
}

/* Reports */
.report { display: grid; flex: 1 1 14rem; gap: 0.2rem; min-width: 0 }
.report .status { white-space: normal; overflow-wrap: anywhere }
.report-row { display: flex; flex-wrap: wrap; align-items: center; gap: 0.75rem 1rem }
.report-row.boxed { padding: 0.75rem 1rem; border-radius: var(--radius); background: var(--muted) }
.report-row > .row { flex: none; margin-inline-start: auto }
.waiting { padding-block: 1rem }
.send-back { flex-basis: 100% }
.sent-back { border-inline-start: 4px solid var(--destructive) }
.sent-back h2 { margin: 0; font-size: 1.1rem; overflow-wrap: anywhere }

/* Asking for more time */
.employer { padding-bottom: 0.5rem }
.employer > .list { margin-top: 0.5rem }
.employer h3 { font-size: 1.1rem }
.case { display: flex; flex-wrap: wrap; gap: 0.5rem 1.5rem }
.case > .who { flex: 2 1 15rem }
.case > .suggestion { flex: 3 1 20rem }
.reprieve, .sooner { margin: 0; max-width: none; white-space: normal }
.case > :is(.reprieve, .sooner) { flex: 1 0 100% }
.history { padding: 0; list-style: none; color: var(--muted-foreground) }
.letter {
  max-width: none; padding: 1rem; border-radius: var(--radius); background: var(--muted);
  white-space: pre-line;
}
