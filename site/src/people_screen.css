/* Anyone can join under any name, so a senior goes by the address, and has to see all of it. */
.newcomer > div { flex: 1 1 16rem; min-width: 0 }
.newcomer > div, .newcomer small, .whole { white-space: normal; overflow-wrap: anywhere }
