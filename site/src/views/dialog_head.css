header { display: flex; align-items: start; justify-content: space-between; gap: 1rem; margin-bottom: 1rem }
hgroup { overflow-wrap: anywhere }
h2 { margin: 0; font-size: 1.4rem }
