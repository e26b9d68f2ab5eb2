.choice {
  justify-content: space-between;
  width: 100%;
  height: auto;
  padding: 0.7rem 0.9rem;
  text-align: start;
  white-space: normal;
  color: var(--ink);
  background: var(--cheese);
  border: 2px solid var(--ink);
  box-shadow: 0 3px var(--ink);
}

.choice:hover { background: #ffe27f; }
strong { display: block; font: 700 1.15rem/1.3 var(--font-heading); }
small { color: inherit; }
.prize { width: 2rem; }

.fresh { display: flex; align-items: center; justify-content: space-between; margin-top: 1.5rem; }
.fresh h3 { margin: 0; }
.levels { display: grid; grid-template-columns: repeat(3, 1fr); gap: 0.6rem; }
.home-made { display: grid; grid-template-columns: auto auto; gap: 0.6rem; margin-top: 1.5rem; }
.build { height: auto; padding: 0.25rem 0.5rem; white-space: normal; font: 700 1rem/1.3 var(--font-heading); color: var(--ink); border: 2px solid var(--ink); box-shadow: 0 3px var(--ink); }
