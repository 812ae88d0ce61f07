
1538907636 11050 12 2 4797
