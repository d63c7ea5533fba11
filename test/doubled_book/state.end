
2393934009 9133 13 2 5993
