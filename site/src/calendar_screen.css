.month-title { flex: 1 1 auto; flex-wrap: nowrap; justify-content: space-between }
.author { flex: 0 1 13rem }
