
1773135137 22689 15 2 5643
