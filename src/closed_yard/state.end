
2600473370 20672 35 3 6038
