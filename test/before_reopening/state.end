
2510004081 3563 10 2 2718
