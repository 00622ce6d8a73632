.slider { display: flex; align-items: center; font-weight: 400 }
span { flex: 0 0 6rem }
input { flex: 1; min-width: 0; min-height: 0; height: 1.5rem }
