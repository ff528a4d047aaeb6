card,name,class,hours,skills,registered
377,Sam Ortiz,casual,4,,
12,Lin,A,32.5,lasher,2009-06-01
204,Ada Okafor,B,18,lasher;top handler,2024-02-29
31,Marta Kowalski,A,32.5,crane,2015-03-16
1001,Tui Faleolo,casual,,lasher,
58,Li,A,32.50,,2020-11-09
7,Émile Roy,A,32.5,crane;lasher,2003-08-25
219,Noor Haddad,B,18,,2026-05-04
44,Dee Walker,A,,crane,2012-01-30
400,Kim Park,casual,12,,
90,Joe Bianchi,A,-8,top handler,2018-07-02
63,Ray Dunn,A,-0.25,lasher,2011-10-17
