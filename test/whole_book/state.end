
4120136633 20815 11 2 5744
