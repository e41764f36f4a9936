.rescue { display: grid; gap: 0.4rem }
.unread { display: flex; flex-wrap: wrap; align-items: center; gap: 0.4rem 0.6rem; margin: 0 }
p { flex: 1 1 20rem; margin: 0 }
