.pane { fill: var(--panes); transition: fill 1.5s }
