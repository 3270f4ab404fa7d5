.switchboard { display: flex; gap: 0.3rem; border: 0; box-shadow: none; overflow: visible; }

.switchboard :global([role="tab"]) {
  display: block;
  flex: 1 0 4.6rem;
  width: 4.6rem;
  margin: 0;
  padding: 0.3rem 0;
  border: 1px solid transparent;
  border-radius: 0.5rem;
  background: var(--panel);
  box-shadow: none;
  color: var(--cream);
  line-height: 1.25;
  text-align: center;
}

.switchboard :global([aria-selected="true"]) { border-color: var(--amber); color: var(--amber); }
.name { font-weight: 700; }
.best { color: var(--faint); font-size: 0.68rem; }
.best span { color: var(--amber); }

@media (max-width: 980px), (max-height: 680px) {
  .switchboard :global([role="tab"]) { flex-basis: 4.1rem; width: 4.1rem; }
  .name { font-size: 0.78rem; }
  .best { font-size: 0.62rem; }
}

@media (max-width: 760px) {
  .switchboard { order: 1; width: 100%; }
  .switchboard :global([role="tab"]) { flex: 1 1 0; min-width: 0; white-space: normal; }
  .switchboard :global([role="tab"]:last-of-type) { min-width: 4.1rem; }
}
