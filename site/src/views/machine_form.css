.pockets {
  display: grid;
  grid-template-columns: repeat(auto-fill, minmax(14rem, 1fr));
  gap: .4rem .75rem;
}

.pockets label { display: flex; align-items: center }
.pockets span { flex: 0 0 1.4rem }
.pockets select { flex: 1; min-width: 0 }
