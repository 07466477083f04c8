
2363186529 7225 17 2 2361
