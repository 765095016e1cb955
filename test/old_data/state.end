
3374309433 2303 12 2 1483
