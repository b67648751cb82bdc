.first-steps { max-width: 42rem; margin: 2.5rem auto; padding: 1.4rem 1.4rem 0.5rem; }
h2 { font-size: 1.5rem; }
ol { margin: 0.8rem 0 0; padding: 0; }
li { display: flex; flex-wrap: wrap; align-items: center; justify-content: space-between; gap: 0.5rem; padding-block: 0.9rem; border-top: 1px solid var(--border); }
small { display: block; }
