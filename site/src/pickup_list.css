.buyers { display: grid; grid-template-columns: repeat(auto-fill, minmax(min(22rem, 100%), 1fr)); align-items: start; gap: 1.25rem; margin-top: 1rem }
h3 { margin: 0 }
a { overflow-wrap: anywhere }
li { flex-wrap: wrap; row-gap: .2rem }
li > label { flex: 1 1 0; overflow-wrap: anywhere }
.deal { display: flex; flex: 1 1 100%; align-items: center; justify-content: space-between; gap: .6rem }
.terms { white-space: normal }
