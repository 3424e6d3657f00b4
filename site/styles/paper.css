/* The court's papers, which lie beside the stage. */
.paper {
  display: flex;
  flex-direction: column;
  gap: 0.7rem;
  padding: 1.1rem 1.2rem;
  border-radius: 6px;
  background: #f4e6c6;
  box-shadow: inset 0 0 36px #b9803740;
  color: var(--ink);
  line-height: 1.3;
}

.paper :is(h2, h3, p, ul, ol, dl, dd) { margin: 0 }
.paper :is(ul, ol) { padding: 0; list-style: none }
.paper h2 { font-size: 1.35rem; line-height: 1.1 }
.paper :focus-visible { outline-color: var(--ink) }

.lesson {
  padding-left: 0.7rem;
  border-left: 3px solid var(--red);
  font-style: italic;
}
