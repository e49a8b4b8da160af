p { margin-bottom: .5rem }
.name { display: flex; align-items: center; gap: .4rem; white-space: normal; --thumbnail: 1.5rem }
