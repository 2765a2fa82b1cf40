AUTH lead lead-0123456789abcdef
POLICY v1 fine hate insult spam
VERDICT v1 1 ann fine 2026-01-05T09:00:00Z
VERDICT v1 1 bob fine 2026-01-05T09:00:00Z
VERDICT v1 1 cy fine 2026-01-05T09:00:00Z
VERDICT v1 2 ann fine 2026-01-05T09:00:00Z
VERDICT v1 2 bob fine 2026-01-05T09:00:00Z
VERDICT v1 2 cy fine 2026-01-05T09:00:00Z
VERDICT v1 3 ann fine 2026-01-05T09:00:00Z
VERDICT v1 3 bob fine 2026-01-05T09:00:00Z
VERDICT v1 3 cy fine 2026-01-05T09:00:00Z
VERDICT v1 4 ann fine 2026-01-05T09:00:00Z
VERDICT v1 4 bob fine 2026-01-05T09:00:00Z
VERDICT v1 4 cy fine 2026-01-05T09:00:00Z
VERDICT v1 5 ann fine 2026-01-05T09:00:00Z
VERDICT v1 5 bob fine 2026-01-05T09:00:00Z
VERDICT v1 5 cy fine 2026-01-05T09:00:00Z
VERDICT v1 6 ann fine 2026-01-05T09:00:00Z
VERDICT v1 6 bob fine 2026-01-05T09:00:00Z
VERDICT v1 6 cy fine 2026-01-05T09:00:00Z
VERDICT v1 7 ann fine 2026-01-05T09:00:00Z
VERDICT v1 7 bob fine 2026-01-05T09:00:00Z
VERDICT v1 7 cy fine 2026-01-05T09:00:00Z
VERDICT v1 8 ann fine 2026-01-05T09:00:00Z
VERDICT v1 8 bob fine 2026-01-05T09:00:00Z
VERDICT v1 8 cy fine 2026-01-05T09:00:00Z
VERDICT v1 9 ann fine 2026-01-05T09:00:00Z
VERDICT v1 9 bob fine 2026-01-05T09:00:00Z
VERDICT v1 9 cy fine 2026-01-05T09:00:00Z
VERDICT v1 10 ann fine 2026-01-05T09:00:00Z
VERDICT v1 10 bob fine 2026-01-05T09:00:00Z
VERDICT v1 10 cy fine 2026-01-05T09:00:00Z
VERDICT v1 11 ann hate 2026-01-05T09:00:00Z
VERDICT v1 11 bob insult 2026-01-05T09:00:00Z
VERDICT v1 11 cy insult 2026-01-05T09:00:00Z
VERDICT v1 12 ann hate 2026-01-05T09:00:00Z
VERDICT v1 12 bob insult 2026-01-05T09:00:00Z
VERDICT v1 12 cy insult 2026-01-05T09:00:00Z
VERDICT v1 13 ann hate 2026-01-05T09:00:00Z
VERDICT v1 13 bob insult 2026-01-05T09:00:00Z
VERDICT v1 13 cy insult 2026-01-05T09:00:00Z
VERDICT v1 14 ann insult 2026-01-05T09:00:00Z
VERDICT v1 14 bob hate 2026-01-05T09:00:00Z
VERDICT v1 14 cy insult 2026-01-05T09:00:00Z
VERDICT v1 15 ann insult 2026-01-05T09:00:00Z
VERDICT v1 15 bob hate 2026-01-05T09:00:00Z
VERDICT v1 15 cy insult 2026-01-05T09:00:00Z
VERDICT v1 16 ann insult 2026-01-05T09:00:00Z
VERDICT v1 16 bob hate 2026-01-05T09:00:00Z
VERDICT v1 16 cy insult 2026-01-05T09:00:00Z
VERDICT v1 17 ann insult 2026-01-05T09:00:00Z
VERDICT v1 17 bob insult 2026-01-05T09:00:00Z
VERDICT v1 17 cy hate 2026-01-05T09:00:00Z
VERDICT v1 18 ann insult 2026-01-05T09:00:00Z
VERDICT v1 18 bob insult 2026-01-05T09:00:00Z
VERDICT v1 18 cy hate 2026-01-05T09:00:00Z
VERDICT v1 19 ann insult 2026-01-05T09:00:00Z
VERDICT v1 19 bob insult 2026-01-05T09:00:00Z
VERDICT v1 19 cy hate 2026-01-05T09:00:00Z
VERDICT v1 20 ann insult 2026-01-05T09:00:00Z
VERDICT v1 20 bob insult 2026-01-05T09:00:00Z
VERDICT v1 20 cy insult 2026-01-05T09:00:00Z
VERDICT v1 21 ann fine 2026-01-05T09:00:00Z
VERDICT v1 21 bob spam 2026-01-05T09:00:00Z
VERDICT v1 21 cy spam 2026-01-05T09:00:00Z
VERDICT v1 22 ann fine 2026-01-05T09:00:00Z
VERDICT v1 22 bob spam 2026-01-05T09:00:00Z
VERDICT v1 22 cy spam 2026-01-05T09:00:00Z
VERDICT v1 23 ann fine 2026-01-05T09:00:00Z
VERDICT v1 23 bob spam 2026-01-05T09:00:00Z
VERDICT v1 23 cy spam 2026-01-05T09:00:00Z
VERDICT v1 24 ann fine 2026-01-05T09:00:00Z
VERDICT v1 24 bob spam 2026-01-05T09:00:00Z
VERDICT v1 24 cy spam 2026-01-05T09:00:00Z
VERDICT v1 25 ann fine 2026-01-05T09:00:00Z
VERDICT v1 25 bob spam 2026-01-05T09:00:00Z
VERDICT v1 25 cy spam 2026-01-05T09:00:00Z
VERDICT v1 26 ann fine 2026-01-05T09:00:00Z
VERDICT v1 26 bob spam 2026-01-05T09:00:00Z
VERDICT v1 26 cy spam 2026-01-05T09:00:00Z
VERDICT v1 27 ann fine 2026-01-05T09:00:00Z
VERDICT v1 27 bob spam 2026-01-05T09:00:00Z
VERDICT v1 27 cy spam 2026-01-05T09:00:00Z
VERDICT v1 28 ann spam 2026-01-05T09:00:00Z
VERDICT v1 28 bob spam 2026-01-05T09:00:00Z
VERDICT v1 28 cy spam 2026-01-05T09:00:00Z
VERDICT v1 29 ann spam 2026-01-05T09:00:00Z
VERDICT v1 29 bob spam 2026-01-05T09:00:00Z
VERDICT v1 29 cy spam 2026-01-05T09:00:00Z
VERDICT v1 30 ann spam 2026-01-05T09:00:00Z
VERDICT v1 30 bob spam 2026-01-05T09:00:00Z
VERDICT v1 30 cy spam 2026-01-05T09:00:00Z
VERDICT v1 31 ann fine 2026-02-05T09:00:00Z
VERDICT v1 31 bob spam 2026-02-05T09:00:00Z
VERDICT v1 31 cy spam 2026-02-05T09:00:00Z
VERDICT v1 32 ann spam 2026-02-05T09:00:00Z
VERDICT v1 32 bob spam 2026-02-05T09:00:00Z
VERDICT v1 32 cy spam 2026-02-05T09:00:00Z
VERDICT v1 33 ann spam 2026-02-05T09:00:00Z
VERDICT v1 33 bob spam 2026-02-05T09:00:00Z
VERDICT v1 33 cy spam 2026-02-05T09:00:00Z
VERDICT v1 34 ann spam 2026-02-05T09:00:00Z
VERDICT v1 34 bob spam 2026-02-05T09:00:00Z
VERDICT v1 34 cy spam 2026-02-05T09:00:00Z
VERDICT v1 35 ann spam 2026-02-05T09:00:00Z
VERDICT v1 35 bob spam 2026-02-05T09:00:00Z
VERDICT v1 35 cy spam 2026-02-05T09:00:00Z
VERDICT v1 36 ann spam 2026-02-05T09:00:00Z
VERDICT v1 36 bob spam 2026-02-05T09:00:00Z
VERDICT v1 36 cy spam 2026-02-05T09:00:00Z
VERDICT v1 37 ann spam 2026-02-05T09:00:00Z
VERDICT v1 37 bob spam 2026-02-05T09:00:00Z
VERDICT v1 37 cy spam 2026-02-05T09:00:00Z
VERDICT v1 38 ann spam 2026-02-05T09:00:00Z
VERDICT v1 38 bob spam 2026-02-05T09:00:00Z
VERDICT v1 38 cy spam 2026-02-05T09:00:00Z
VERDICT v1 39 ann spam 2026-02-05T09:00:00Z
VERDICT v1 39 bob spam 2026-02-05T09:00:00Z
VERDICT v1 39 cy spam 2026-02-05T09:00:00Z
VERDICT v1 40 ann spam 2026-02-05T09:00:00Z
VERDICT v1 40 bob spam 2026-02-05T09:00:00Z
VERDICT v1 40 cy spam 2026-02-05T09:00:00Z
VERDICT v1 41 bob spam 2026-02-05T09:00:00Z
VERDICT v1 41 cy fine 2026-02-05T09:00:00Z
