.history { list-style: none; padding: 0; display: grid; gap: 0.625rem }
li { display: flex; flex-wrap: wrap; justify-content: space-between; gap: 0 1rem; margin: 0 }
@media (width < 48rem) { li { flex-direction: column } }
