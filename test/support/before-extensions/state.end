
1886738682 33534 27 3 15286
