.stage {
  position: relative;
  isolation: isolate;
  display: grid;
  flex: 1;
  grid-template:
    "second-gauge board first-gauge" auto
    "second-dancer board first-dancer" 1.7fr
    "second-dancer . first-dancer" 1fr
    / min(23vw, 19rem) minmax(0, 39rem) min(23vw, 19rem);
  column-gap: 1rem;
  justify-content: center;
  padding: .75rem 1rem .25rem;
}
.dancer { position: relative; }
.dancer.second { grid-area: second-dancer; }
.dancer.first { grid-area: first-dancer; scale: -1 1; }
.dancing { --snip: snip; }
.picture { position: absolute; bottom: 0; width: 100%; max-height: 100%; overflow: visible; }

@variant short { .stage { grid-template-rows: auto 1fr .5rem; } }

@variant board-below {
  .stage {
    grid-template:
      "second-gauge first-gauge" auto
      "second-dancer first-dancer" minmax(0, 1fr)
      "board board" auto
      / minmax(0, 1fr) minmax(0, 1fr);
    column-gap: 0;
    padding: 0;
  }
  .backdrop { position: absolute; inset: 0; grid-area: 1 / 1 / 3 / 3; }
}

@variant small-phone {
  .stage { grid-template-rows: auto .3rem 1fr; }
  .dancer { display: none; }
}

@variant large-font-phone {
  .stage { grid-template: "second-gauge" auto "first-gauge" auto "." .3rem "board" 1fr / minmax(0, 1fr); }
  .backdrop { grid-area: 1 / 1 / 4 / 2; }
  .dancer { display: none; }
}
