
1601794286 31675 6 3 26672
