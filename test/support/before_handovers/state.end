
3131251504 8259 15 2 5518
