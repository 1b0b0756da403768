
4260950959 5238 10 2 3940
