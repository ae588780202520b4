fieldset { display: grid; gap: .4rem; padding: 0; border: 0 }
.toggles { display: flex; flex-wrap: wrap; gap: .3rem }

label {
  position: relative;
  display: block;
  margin: 0;
  padding: .25rem .65rem;
  border: 1px solid var(--border);
  border-radius: 1rem;
  font-size: .82rem;
  font-weight: 400;
  cursor: pointer;
}
label:hover { border-color: var(--foreground) }
label.group { border-radius: var(--radius); background: var(--muted); font-weight: 600 }
label:has(:checked) {
  border-color: var(--foreground);
  color: var(--background);
  background: var(--foreground);
}
label:has(:focus-visible) { outline: 2px solid var(--ring); outline-offset: 2px }
