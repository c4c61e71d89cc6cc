.pockets {
  display: grid;
  grid-template-columns: repeat(auto-fill, minmax(min(18rem, 100%), 1fr));
  gap: .4rem 1.75rem;
}

.pocket, .pockets label { display: flex; align-items: center }
.pocket { gap: .75rem }
.holds { flex: 1; min-width: 0 }
.pockets span { flex: 0 0 1.4rem }
.pockets select { flex: 1; min-width: 0 }
