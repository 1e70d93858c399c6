
2581367183 19557 34 2 4980
