1. Joe Bianchi (card 90) gets top handler
2. Ray Dunn (card 63) gets Pier 4 general
3. Émile Roy (card 7) gets crane
4. Marta Kowalski (card 31) gets crane
5. Li (card 58) gets Pier 4 general
6. Lin (card 12) is skipped by line 7
7. Dee Walker (card 44) is skipped by line 7
8. Noor Haddad (card 219) gets Pier 4 general
9. Ada Okafor (card 204) gets top handler
10. Kim Park (card 400) gets Pier 4 general
11. Tui Faleolo (card 1001) gets lasher
Unfilled: 1 top handler
Next start: 377
