
4114218877 6597 18 2 4377
