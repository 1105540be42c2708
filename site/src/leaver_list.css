.leavers ul { display: grid; gap: 0.75rem; padding: 0; list-style: none; overflow-wrap: anywhere }
.leavers li { margin: 0 }
