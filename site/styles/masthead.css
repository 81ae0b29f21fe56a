.masthead {
  padding: 1.1rem max(var(--gutter), 50% - 44rem + var(--gutter)) 0;
  background: radial-gradient(60rem 14rem at 100% 0, #d9622b30, transparent), var(--night);
  color: var(--foreground);
}

.title { display: flex; flex-wrap: wrap; align-items: center; gap: 0.75rem }
.title > svg { width: 2.1rem; height: 2.1rem; color: var(--curve) }
.title hgroup { flex: 1 1 16rem }
.title h1 { font-size: 1.3rem }
.title p { margin: 0; font-size: 0.9rem }

.masthead [role="tablist"] { margin-top: 1rem }
