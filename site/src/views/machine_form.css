.pockets { display: grid; grid-template-columns: repeat(auto-fill, minmax(14rem, 1fr)); gap: .4rem .75rem }
.pockets label { display: grid; grid-template-columns: 1.5rem minmax(0, 1fr); align-items: center }
