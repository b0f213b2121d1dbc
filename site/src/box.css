.box {
  display: grid;
  grid-template-columns: repeat(8, minmax(0, 1fr));
  gap: 5px;
  padding: 7px;
  border-radius: 10px;
  background: linear-gradient(#c99660, #ad7843);
  box-shadow: 0 4px 12px rgb(60 35 10 / 0.2), inset 0 0 0 1px #8e5a30;
}

.slot { position: relative; container-type: inline-size; display: grid; grid-template-columns: minmax(0, 1fr) }

.compartment {
  display: grid;
  justify-items: center;
  gap: 0;
  padding: 5px 0 4px;
  border-radius: 5px;
  background: #4a2f1c;
  box-shadow: inset 0 3px 7px rgb(0 0 0 / 0.5);
  color: var(--cream);
  line-height: 1.2;
  user-select: none;
  touch-action: none;
}

.compartment:hover { background: #583923 }
.compartment[aria-pressed="true"] { background: var(--baize); box-shadow: 0 0 0 2px var(--cream) }
.compartment svg { width: auto; max-width: 100%; height: clamp(56px, 7vh, 80px) }
.compartment strong { font-size: 13px }
.compartment small { color: #dcc6a4; font-size: 11px; white-space: nowrap }
.out svg { opacity: 0.28 }

.carried {
  position: fixed;
  z-index: 10;
  translate: -50% -50%;
  filter: drop-shadow(0 6px 5px rgb(0 0 0 / 0.45));
  pointer-events: none;
}

.carried svg { display: block; width: 100%; height: auto }

@media (max-width: 620px) {
  .box { grid-template-columns: repeat(4, minmax(0, 1fr)) }
  .compartment svg { height: 44px }
}

/* The look exempts a pressed button from forced colors, so these have to be the system's own. */
@media (forced-colors: active) {
  .compartment { color: ButtonText }
  .compartment[aria-pressed="true"] { background: Highlight; box-shadow: none; color: HighlightText }
  .compartment small { color: inherit }
}
