.settings { display: grid; grid-template-columns: repeat(auto-fit, minmax(min(20rem, 100%), 1fr)); gap: 1rem }
section { display: grid; justify-items: start; align-content: start; gap: 0.6rem }
h3 { font-size: 1.25rem }
label { width: 7rem }
