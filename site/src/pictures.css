.paints { position: absolute; width: 0; height: 0; }

.color-red { --body: #cf3329; --dish: #ee6552; --edge: #7e1a14; }
.color-yellow { --body: #f6bf26; --dish: #ffdf73; --edge: #a06f05; }
.color-green { --body: #3fa877; --dish: #86d8ab; --edge: #1c6544; }
.color-blue { --body: #2a56b8; --dish: #6b97ec; --edge: #152c68; }

.button-picture {
  display: block;
  width: 100%;
  height: 100%;
  overflow: visible;
  filter: drop-shadow(0 1px 0 var(--edge)) drop-shadow(1px 3px 2px rgb(40 20 0 / 0.38));
}
.size-small { scale: 0.62; }

.body { fill: var(--body); stroke: var(--edge); stroke-width: 1.5; stroke-linejoin: round; }
.gloss { fill: url(#gloss); }
.dish { fill: var(--dish); stroke: var(--edge); stroke-opacity: 0.45; }
.hollow { fill: url(#hollow); }
.hole { fill: #24130c; stroke: rgb(255 255 255 / 0.45); stroke-width: 1.2; }

.thread {
  fill: none;
  stroke: #fffaf0;
  stroke-width: 4.5;
  stroke-linecap: round;
  stroke-linejoin: round;
  stroke-dasharray: 1 2;
  filter: drop-shadow(0 1px 0.6px rgb(0 0 0 / 0.6));
  animation: sew 0.4s calc(var(--index, 0) * 90ms + 0.2s) backwards;
}
@keyframes sew { from { stroke-dashoffset: 1.1; opacity: 0; } }

.tacking { fill: none; stroke: var(--tacking); stroke-width: 3.4; stroke-dasharray: 1.7 1.3; scale: 1.17; }
.size-small .tacking { stroke-width: 5; scale: 1.3; }

.molding { fill: none; }
.color-yellow .molding { stroke: var(--edge); stroke-opacity: 0.5; stroke-width: 6; stroke-dasharray: 0.7 2.425; }
.color-green .molding { stroke: #e2f7ea; stroke-width: 3.4; stroke-dasharray: 0 8.333; stroke-linecap: round; }
.color-blue .molding { stroke: #b4ccff; stroke-width: 1.6; r: 32px; }

.cross-picture { display: block; width: 100%; height: 100%; overflow: visible; fill: none; stroke: var(--cross); stroke-width: var(--thickness, 8); stroke-linecap: round; }
.halo { stroke: var(--paper); stroke-width: calc(var(--thickness, 8) + 5); }

.trait-picture { display: block; width: 100%; height: 100%; }
.wound { fill: var(--body); }
.strands { stroke: var(--dish); stroke-width: 5; }
.spool { stroke: #9a6b3c; stroke-width: 13; stroke-linecap: round; }
.outline { fill: none; stroke: currentColor; stroke-width: 11; stroke-linecap: round; stroke-linejoin: round; }
.dot { fill: currentColor; }
