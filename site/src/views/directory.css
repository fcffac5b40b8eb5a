.directory { width: min(31rem, 100vw); max-width: none; }
header { display: flex; align-items: center; justify-content: space-between; }
h2 { margin: 0; }
p { margin: 0 0 12px; }
.groups { max-height: calc(100dvh - 9rem); }
