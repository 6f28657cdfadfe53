@import "stet/look";
@palette { color: #14506e; gray: warm }

:root {
  --font-size: 14px;
  --radius: 8px;
  --paper: #f6f1e4;
  --ink: #1b2838;
  --rule: #ddd4bf;
  --panel-width: 340px;
}

/* The colors of the ports and of charters are --port and --charter, from src/page/palette.stet. */

html, body { height: 100%; overflow: hidden; }
main { position: fixed; inset: 0; display: grid; grid-template-columns: var(--panel-width) minmax(0, 1fr); color: var(--ink); }

/* The panel. A scrollbar fits in the room on the right, so it moves nothing as it comes and goes. */
.panel { padding: 18px 0 18px 16px; overflow: hidden auto; overflow-anchor: none; scrollbar-width: thin; background: var(--paper); }
.contents { display: flex; flex-direction: column; gap: 12px; width: calc(var(--panel-width) - 32px); }
h1 { margin: 0; font: italic 700 26px/1.1 Georgia, "Liberation Serif", serif; color: #14506e; }
h2 { margin: 0; font-size: 15px; }

.contents > .alert { position: sticky; top: 0; bottom: 0; margin: 0; }
.contents > footer { margin-top: auto; color: var(--muted-foreground); }
.contents > footer p { margin: 0 0 2px; }
.help { width: min(780px, 100% - 20px); }
.help p { margin: 0 0 8px; }
.help dl { margin-bottom: 0; }
.help > footer { margin-top: -1px; }
dialog h2 { margin-bottom: 14px; font-size: 20px; }

/* A dialog scrolls to its first control, which may be the button at its foot. So that's always in sight. */
dialog:has(> footer) { padding-bottom: 0; }
dialog > footer { position: sticky; bottom: 0; margin-top: 11px; padding-block: 12px 24px; border-top: 1px solid var(--rule); background: inherit; }

.toasts { --toasts-inset: auto auto 12px 352px; }

.figures { display: flex; justify-content: space-between; margin: 0; padding: 8px 0; border-block: 1px solid var(--rule); }
.figures dt { font-size: 12px; white-space: nowrap; color: var(--muted-foreground); }
.figures dd { margin: 0; font-size: 20px; font-weight: 700; font-variant-numeric: tabular-nums; }

.round { display: grid; gap: 6px; padding: 8px 8px 8px 12px; border: 1px solid var(--rule); border-radius: 10px; background: #fffdf7; }
.round header { display: flex; align-items: center; gap: 2px; }
.round h2 { margin-right: auto; }

.calls { display: flex; flex-wrap: wrap; gap: 2px 10px; margin: 0; padding: 0; list-style: none; font-size: 13px; }
.calls li { margin: 0; white-space: nowrap; }
.calls li::before { content: ""; display: inline-block; width: 10px; height: 10px; margin-right: 4px; border-radius: 50%; background: var(--port); box-shadow: inset 0 0 0 1px #0004; }
.calls li:not(:last-child)::after { content: "›"; margin-left: 8px; color: var(--muted-foreground); }

/* The height is fixed, so that the Sell buttons below stay where they are. */
.charters { display: flex; flex-direction: column; gap: 1px; height: 14em; overflow-y: auto; overflow-anchor: none; padding: 8px 12px; border: 1px solid var(--rule); border-radius: 10px; background: #fffdf7; font-size: 13px; line-height: 1.35; }
.charters header, .terms, .action { display: flex; align-items: center; justify-content: space-between; gap: 8px; }
.charters header { margin-bottom: 3px; }
.charters p { margin: 0; font-size: 12px; }
.charters .muted { margin-top: auto; text-align: center; }
.charters .action { margin-top: 6px; font-size: 12px; text-align: right; font-variant-numeric: tabular-nums; }
.charters .action button { flex: none; }
.charters .obstacle { color: #a82818; font-weight: 600; }
.charters .pennant { display: flex; align-items: center; gap: 4px; margin-top: auto; color: var(--muted-foreground); }
.charters .pennant.won { color: var(--ink); font-weight: 700; }

/* A row's size doesn't depend on what its boat is doing, so its Sell button stays where it is. */
.boat { display: flex; align-items: center; gap: 6px; min-width: 0; }
.boat > .plain { display: flex; flex: 1; min-width: 0; align-items: center; gap: 8px; margin-left: -4px; padding: 4px; border-radius: 6px; cursor: pointer; }
.boat > .plain:hover { background: var(--paper); }
.boat > .plain[aria-pressed="true"] { background: #d9ebee; }
.boat .about { display: grid; flex: 1; min-width: 0; line-height: 1.25; text-align: left; }
.boat small { height: 2.5em; color: var(--muted-foreground); }

.deck-plan { flex: none; width: 168px; overflow: visible; }
.deck-plan .hull { fill: #fff; stroke: var(--ink); stroke-width: 0.3; }
.deck-plan .ramp { fill: #8b96a0; }
.deck-plan .lane { fill: #2e3642; stroke: #5a6472; stroke-width: 0.12; }
.deck-plan .ring { fill: none; stroke: var(--charter); stroke-width: 0.45; }
.deck-plan .tile { fill: var(--port); }
.deck-plan .sticker { fill: var(--port); stroke: var(--ink); stroke-width: 0.25; }

/* The chart */
.chart { position: relative; overflow: clip; background: #14506e; user-select: none; }
canvas { position: absolute; inset: 0; width: 100%; height: 100%; touch-action: none; }
canvas:focus-visible { outline: 2px solid white; outline-offset: -4px; }
.notice { position: absolute; inset: 45% 0 auto; text-align: center; color: white; }

.clock { position: absolute; top: 12px; right: 12px; display: flex; align-items: center; gap: 10px; padding: 4px 4px 4px 12px; border-radius: 10px; background: var(--paper); box-shadow: 0 2px 10px #0004; font-weight: 600; font-variant-numeric: tabular-nums; }

.sign { position: absolute; display: grid; justify-items: center; gap: 2px; width: max-content; translate: -50% -50%; pointer-events: none; }
.sign .name { display: flex; align-items: center; gap: 4px; padding: 0.05em 0.6em; border-radius: 99px; background: var(--port); color: #101820; font-weight: 700; box-shadow: 0 1px 5px #0007; }
.sign small { padding: 0 6px; border-radius: 99px; background: #101820b0; color: white; font-size: 0.85em; }
.sign:focus-visible { border-radius: 1em; outline: 2px solid white; }
.sign.closed .name { background: #101820b0; color: color-mix(in srgb, var(--port) 70%, white); box-shadow: none; }
.sign.trouble small { background: #a82818; font-weight: 700; }

.sheet { position: absolute; top: 12px; left: 12px; display: grid; gap: 8px; width: min(380px, 100% - 250px); max-height: calc(100% - 24px); overflow-y: auto; padding: 10px 14px 14px; border-radius: 12px; background: var(--paper); box-shadow: 0 4px 20px #0006; z-index: 2; }
.sheet header { display: flex; align-items: center; justify-content: space-between; }
.sheet p { margin: 0; }
.sheet .jam { color: #a82818; font-weight: 600; }

.queue { display: flex; flex-wrap: wrap; gap: 4px 2px; padding: 5px; border-radius: 5px; background: #454b55; }
.queue:empty, .reasons:empty { display: none; }
.queue i { display: grid; place-content: center; height: 14px; border-radius: 3px; background: var(--port); font: 700 12px/1 system-ui, sans-serif; }
.queue .ring { margin-inline: 3px; box-shadow: 0 0 0 1px var(--ink), 0 0 0 3px var(--charter); }
.reasons { margin: 0; padding: 0; list-style: none; }
.reasons li { margin: 0; }
.reasons li::before { display: inline-block; width: 18px; font-weight: 700; }
.newcomer::before { content: ""; }
.no_room::before { content: "−"; }
.would_trap::before { content: "×"; }
.no_way::before { content: "?"; }

.calls:empty { display: none; }
/* The notice never covers this card, and it's brought into sight with room below for a message. */
.draft { padding: 8px 10px 10px; border-color: #14506e; scroll-margin: 6px 0 120px; }
.draft ~ .alert { position: static; }
.draft p { margin: 0; }
.boatyard { display: grid; grid-template-columns: 1fr 1fr; gap: 6px; }
.boatyard button { display: grid; grid-template-columns: 100%; gap: 1px; justify-items: start; align-content: end; height: auto; padding: 8px; line-height: 1.3; white-space: normal; text-align: left; }
.boatyard .deck-plan { width: 124px; height: 52px; }
.boatyard .lanes { font-size: 12px; }
.boatyard small { color: var(--muted-foreground); font-weight: 400; }

@media (max-width: 720px) {
  main { grid-template: minmax(0, 3fr) minmax(0, 2fr) / minmax(0, 1fr); }
  .panel { --panel-width: 100vw; order: 1; padding-top: 12px; }
  .toasts { --toasts-inset: auto 10px 10px 10px; }
  h1 { font-size: 20px; }
  .sheet { top: auto; bottom: 6px; left: 6px; width: calc(100% - 12px); }
}

/* Smaller plans leave room for the words. */
@media (max-width: 359px) {
  .boat .deck-plan { width: 136px; }
  .boatyard .deck-plan { width: 112px; }
}
