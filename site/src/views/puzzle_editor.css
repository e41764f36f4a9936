.several, .needs { display: grid; grid-template-columns: minmax(0, 1fr); gap: 0.3rem }
.needs label { font-weight: normal }
