.tape {
  position: relative;
  height: var(--tape-height);
  overflow: hidden;
  border-radius: 2px;
  background: #f6d860;
  color: #3d3200;
  font-size: 0.75rem;
  font-weight: 600;
  line-height: 1.1rem;
}

i, span { position: absolute; border-left: 1px solid; }
i { height: 0.25rem; opacity: 0.55; }
span { height: 100%; padding: 0.2rem 0 0 0.2rem; }
