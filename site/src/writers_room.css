form { margin: 0 }
form > div { flex: 1 1 8rem }
input { width: 100% }
ul { display: grid; gap: 0.75rem; margin: 0; padding: 0; outline: none; list-style: none }
ul:empty { display: none }
li { display: grid; grid-template-columns: minmax(0, 1fr) auto; align-items: start }
li > p { margin: 0; overflow-wrap: anywhere }
li > button { grid-area: 1 / 2 / 3 }
