.choices .segmented { flex: 3 1 14rem }
.choices .segmented button { flex: 1 }
.choices input { flex: 1 1 7.5rem; width: auto }
