.evenings { max-height: 9rem; margin: 0; padding: 0; overflow-y: auto; list-style: none }
.evenings li { margin: 0 }
