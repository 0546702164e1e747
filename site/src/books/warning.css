.alert { margin-bottom: 1rem }
.disagreement { display: grid; grid-template-columns: minmax(0, 1fr); justify-items: start; gap: 0.75rem; overflow-wrap: anywhere }
.receipts { display: grid; grid-template-columns: repeat(auto-fill, minmax(min(17rem, 100%), 1fr)); gap: 0.75rem; width: 100% }
p { outline: none }
