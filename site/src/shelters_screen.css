.words { flex: 1; min-width: 0; overflow-wrap: anywhere }
.words b { font-weight: 600 }
