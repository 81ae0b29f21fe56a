.masthead {
  padding: 1.1rem max(var(--gutter), 50% - 44rem + var(--gutter)) 0;
  background: radial-gradient(60rem 14rem at 100% 0, #d9622b30, transparent), var(--night);
  color: var(--foreground);
}

.title { display: flex; flex-wrap: wrap; align-items: center; gap: 0.75rem }
.title > svg { width: 2.1rem; height: 2.1rem; color: var(--curve) }
.title hgroup { flex: 1 1 16rem }
.title h1 { font-size: 1.3rem }
.title p { margin: 0; font-size: 0.9rem }
.title .made-up { max-width: 36rem }

.masthead [role="tablist"] {
  display: grid;
  grid-template-columns: repeat(6, minmax(0, 1fr));
  gap: 0.5rem;
  margin: 0;
  padding-block: 1rem;
  overflow: visible;
  border: 0;
  box-shadow: none;
  counter-reset: stage;
}

.masthead [role="tab"] {
  display: grid;
  grid-template-columns: minmax(0, 1fr);
  align-content: start;
  gap: 0.1rem;
  height: auto;
  padding: 0.6rem 0.75rem;
  border: 1px solid #ffffff1c;
  border-radius: 10px;
  background: #ffffff08;
  box-shadow: none;
  color: #eef1f8;
  font-weight: 400;
  line-height: 1.3;
  text-align: start;
  white-space: normal;
  counter-increment: stage;
}
.masthead [role="tab"]:hover { background: #ffffff14 }
.masthead [role="tab"][aria-selected="true"] { border-color: #ffa062; background: #ffa0621f }
.masthead [role="tab"] strong::before { content: counter(stage) / ""; margin-right: 0.45rem; color: #ffa062 }
.masthead small, .left { font-size: 0.78rem }
.masthead small:not(.danger), .left { color: #a9b3c9 }
.left b { color: #eef1f8; font-size: 1.15rem; font-weight: 500 }

.gauge { height: 3px; margin-block: 0.15rem 0.25rem; border-radius: 2px; background: #ffffff20 }
.gauge span { display: block; height: 100%; border-radius: inherit; background: #7db4ff; transition: width 0.3s }
[aria-selected="true"] .gauge span { background: #ffa062 }

@media (max-width: 56rem) {
  .masthead [role="tablist"] { grid-template-columns: repeat(3, minmax(0, 1fr)); gap: 0.35rem }
  .masthead [role="tab"] { padding: 0.45rem; font-size: 0.72rem }
  .masthead small, .left { font-size: 0.68rem }
  .masthead [role="tab"] strong::before { content: none }
  .left b { font-size: 0.95rem }
}
