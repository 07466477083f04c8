
2711790461 3808 9 2 2901
