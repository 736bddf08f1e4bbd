aside {
  grid-area: dispatch;
  display: flex;
  align-items: center;
  gap: 0.75rem;
  min-height: 3.5rem;
  padding: 0.4rem 0.9rem;
  border-bottom: 1px solid var(--rule);
  background: #fffcf2;
}

aside.final { background: var(--gold) }

.seal {
  display: grid;
  flex: none;
  place-items: center;
  width: 2.2rem;
  height: 2.2rem;
  border-radius: 48% 52% 46% 54%;
  background: var(--red);
  box-shadow: inset 0 0 0 3px #8f2416;
  color: #f6cdbf;
}

p { margin: 0; font-style: italic; line-height: 1.25 }
b { font-style: normal }
#letter { animation: arrive 4s }

@keyframes arrive {
  from { background: var(--gold) }
}

@media (max-width: 46rem) {
  aside { min-height: 0; padding: 0.35rem 0.75rem; font-size: 0.875rem }
  .seal { display: none }
}
