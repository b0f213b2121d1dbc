.toolbar { display: flex; flex-wrap: wrap; align-items: center; gap: 8px 6px; padding: 8px 10px; container-type: inline-size }
.switch { font-size: 13px; white-space: nowrap }
.clock { display: flex; align-items: center; gap: 6px; margin-inline-start: auto }
.clock .segmented button { min-width: 30px; padding-inline: 4px }

/* Another row would push the poles down, so where it's narrow the buttons with words lose their icons. */
@container (max-width: 640px) {
  .toolbar > button { padding-inline: 8px }
  .toolbar > button :global(svg) { display: none }
}

.plinths { display: grid; grid-template-columns: repeat(4, 1fr); padding: 2px 0 10px; background: #4a2f1c }
.plinth { display: flex; flex-wrap: wrap; justify-content: center; gap: 4px; min-width: 0; padding: 0 3px }
.plinth select { width: 80px; max-width: 100%; padding-inline: 8px 22px; font-size: 12.5px }

.plinth select, .plinth button {
  min-height: 30px;
  height: 30px;
  border: 1px solid #94704a;
  background-color: #35200f;
  color: var(--cream);
}

.plinth button { width: 30px; min-width: 30px }

/* A pole whose birds are all down asks to be turned. */
.plinth button.ready { background-color: var(--brass); color: var(--ink) }

@media (forced-colors: active) {
  .plinth button.ready { border: 3px solid Highlight }
}

.scenes { display: flex; flex-wrap: wrap; width: 100%; height: auto; background: color-mix(in srgb, var(--wall), #8e5a30 14%) }
.scenes button { flex: 1 1 auto; padding-inline: 6px; white-space: nowrap }

@media (max-width: 620px) {
  .toolbar > button { flex: 1 0 auto }
  .clock { width: 100% }
  .clock .segmented { flex: 1; display: flex }
  .clock .segmented button { flex: 1 }
  .plinth button { width: 80px; max-width: 100% }
}
