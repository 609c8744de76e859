.flock { display: grid; grid-template-columns: repeat(8, minmax(0, 1fr)); margin: 0; padding: 0; list-style: none }
.flock li { margin: 0 }
.figure { display: flex; flex-direction: column; width: 100%; height: 100% }
.name { min-height: 2.3em; padding: 0 .15rem; font-size: .78rem; font-style: italic; line-height: 1.08; text-align: center }
.census { margin: 0; font-size: .9rem; text-align: center }
