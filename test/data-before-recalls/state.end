
3046357192 2965 16 2 1735
