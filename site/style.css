@import "stet/look";
@palette { color: #4fe0c0; gray: cool }

html, body { height: 100%; overflow: hidden; }

/* The background is the canvas's own ground color, so that its edges don't show. */
.game {
  display: grid;
  grid-template: auto minmax(0, 1fr) auto / minmax(0, 1fr);
  height: 100dvh;
  max-width: none;
  padding: 0;
  background: #080c19;
}

.game > header, .game > footer {
  display: flex;
  flex-wrap: wrap;
  align-items: center;
  gap: 0.25rem 2rem;
  padding: 0 1.25rem;
}

.game > header { min-height: 3.25rem; }
.game > footer { min-height: 2.5rem; font-size: 0.8125rem; color: var(--muted-foreground); }
.game h1 { margin: 0; font-size: 1.125rem; }
.game > footer p { margin: 0; }

.field { position: relative; container-type: size; }
.field canvas { position: absolute; width: 100%; height: 100%; touch-action: none; cursor: grab; }
.field canvas:active { cursor: grabbing; }
.field canvas:focus-visible { outline-offset: -2px; }

.notice {
  position: absolute;
  inset: 0;
  width: max-content;
  height: max-content;
  margin: auto;
  max-width: 90%;
  padding: 1.5rem 2rem;
  text-align: center;
  background: #080c19e8;
}

.notice button { align-self: stretch; justify-self: stretch; }
.notice h2 { font-size: 1.75rem; }

/* The card keeps to the start's half of the field, since the ambulance is at the other end. */
.arrival { inset: 0 50% 0 0.5rem; }
.arrival.turned { inset: 50% 0 0.5rem; }

@container (width < 25rem) or (height < 13rem) {
  .arrival { gap: 0.25rem; min-width: 14.75rem; padding: 0.375rem 0.75rem; line-height: 1.2; }
  .arrival h2 { font-size: 1.25rem; line-height: inherit; }
  .arrival p { font-size: 0.875rem; }
}

.score { display: flex; gap: 1.25rem; margin: 0; }
.score div { display: flex; align-items: baseline; gap: 0.4rem; }
.score dt { font-size: 0.8125rem; font-weight: normal; color: var(--muted-foreground); }
.score dd { min-width: 3ch; margin: 0; font-size: 1.125rem; font-weight: 600; font-variant-numeric: tabular-nums; }

.controls, .buttons { display: flex; align-items: center; gap: 0.25rem; }
.controls { margin-left: auto; }
.controls select { width: auto; margin-right: 0.5rem; }
.controls [aria-pressed="true"] { color: var(--primary-text); }

/* Each button fills from the left as it recharges. */
.siren, .horn { background: linear-gradient(var(--charge), var(--charge)) no-repeat #141b30; color: white; touch-action: none; }
.siren { --charge: #2459d8; }
.horn { --charge: #a85a08; }

.steering { display: flex; gap: 0.25rem; }
.steering button { background: #141b30; touch-action: none; }
.steering [aria-pressed="true"] { background: var(--primary); color: var(--primary-foreground); }

/* The advice has room for two lines, so that the field doesn't jump when it changes. */
.advice {
  flex: 1;
  display: grid;
  align-items: center;
  height: 2.5rem;
  font-size: 0.9375rem;
  line-height: 1.25rem;
  color: var(--foreground);
}

.legend { display: flex; align-items: center; gap: 0.5rem; }

.ramp {
  width: 7rem;
  height: 0.5rem;
  border-radius: 0.25rem;
  background: linear-gradient(to right, #fdeb98, #f19a36, #cb3369, #712284, #2f226a, #1f5470);
}

.help { background: #0d1326; }
.examples { display: flex; justify-content: space-evenly; gap: 1rem; margin: 1rem 0; text-align: center; }
.help h2 { outline: none; }
.help .legend { justify-content: center; margin-bottom: 1rem; }
.examples figure { margin: 0; }
.examples svg { width: 7rem; margin: 0 auto 0.25rem; }

@media (max-width: 1150px) {
  .word, .game > footer .legend { display: none; }
}

@media (max-width: 900px) {
  .game > header, .game > footer { column-gap: 0.75rem; padding: 0.25rem 0.75rem; }
  .game h1 { position: absolute; clip-path: inset(50%); }
  .advice { font-size: 0.875rem; }
  .census { max-width: 9rem; }
}

/* A touch screen's larger steering buttons would push the advice onto a third line. */
@media (600px < width <= 640px) and (pointer: coarse) {
  .game > footer { column-gap: 0.5rem; }
  .advice { font-size: 0.8125rem; }
}

@media (max-width: 600px) {
  .score { flex: 1 0 100%; justify-content: space-around; }
  .controls, .buttons { gap: 0; }
  .controls, .controls select { flex: 1 0 auto; }
  .horn { margin-left: 0.25rem; }
  .game > footer { justify-content: center; text-align: center; }
  .advice, .census { flex-basis: 100%; max-width: none; }
  .steering button { width: 4rem; }
}

/* The list doesn't fit beside the buttons, so it goes beside the score, which makes room for it. */
@media (max-width: 480px) {
  .game > header { column-gap: 0.5rem; }
  .score { flex: 1 0 auto; gap: 0.375rem; }
  .score div { flex-direction: column; align-items: center; gap: 0; }
  .score dt, .score dd { line-height: 1.2; text-align: center; }
  .score dd { font-size: 1rem; }
  .controls { display: contents; }
  .controls select { flex: none; margin: 0; }
  .buttons { flex: 1 0 100%; justify-content: space-between; }
  .horn { margin-left: 0; }
}
