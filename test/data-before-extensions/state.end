
3368846293 3315 15 2 2123
