.shelf {
  display: flex;
  flex-wrap: wrap;
  align-items: center;
  gap: .25rem;
  min-height: 3.1rem;
  padding: 0 .75rem .15rem;
  border-bottom: 8px solid #b08355;
  border-radius: 0 0 4px 4px;
  box-shadow: 0 5px 5px -3px #0004;
  outline: none;
  --thumbnail: 2.1rem;
}

h2 { margin-inline-end: .6rem }
.item { display: inline-flex }
button.item { gap: .15rem; padding: 0 .6rem 0 .2rem; border: 1px solid var(--rule); background: var(--sheet) }
