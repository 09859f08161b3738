.route {
  display: grid;
  grid-template-columns: repeat(6, minmax(11.75rem, 1fr));
  gap: 0.6rem;
  margin-top: 1.25rem;
  overflow-x: auto;
}

.stage { position: relative; display: flex; flex-direction: column; min-width: 0 }
.stage > header { position: relative; padding-bottom: 0.5rem }

/* The road runs from each stop to the next. */
.stage:not(:last-child) > header::before {
  content: "";
  position: absolute;
  inset: 0.7rem -1.6rem auto 1rem;
  height: 0.85rem;
  background:
    repeating-linear-gradient(90deg, var(--signal) 0 10px, transparent 10px 20px) center / 100% 2px no-repeat,
    var(--tarmac);
}

.stop {
  position: relative;
  display: grid;
  place-items: center;
  width: 2.25rem;
  height: 2.25rem;
  border-radius: 50%;
  color: #fff;
  background: var(--steel);
  box-shadow: 0 0 0 3px var(--paper);
}

.stage h2 { margin: 0.4rem 0 0; font-size: 1rem }
.count { font-weight: 400; color: var(--muted-foreground) }
.stage > header p { margin: 0; font-size: 0.8rem; color: var(--muted-foreground) }

.stage :global(ul) {
  flex: 1;
  display: flex;
  flex-direction: column;
  gap: 0.5rem;
  min-height: 9rem;
  margin: 0;
  padding: 0.3rem;
  list-style: none;
  border-radius: 10px;
  background: var(--well);
}

/* A row of the sortable list is only the card, with its handle laid over the card's heading. */
.stage :global(ul > li) { position: relative; display: block; padding: 0; border: 0 }

.stage :global(ul > li > button) {
  position: absolute;
  inset: 0 0 auto auto;
  z-index: 1;
  width: 2rem;
  height: 2.05rem;
  min-height: 0;
  margin: 0;
  color: #fff;
  opacity: 1;
}

.tips { display: flex; flex: 1 1 auto; min-width: 0; flex-wrap: wrap; gap: 0.5rem }

.tip {
  display: grid;
  gap: 0;
  max-width: 100%;
  padding: 0.4rem 0.8rem;
  text-align: left;
  white-space: normal;
  border-left: 4px solid var(--signal);
  border-radius: 6px;
  background: var(--sheet);
  box-shadow: 0 1px 2px #0002;
}

.tip:hover { box-shadow: 0 1px 6px #0004 }
