Émile Roy (card 7) goes before Marta Kowalski (card 31).
Rule 4, on line 13, decides: when class is A and skills has crane: by registered, missing last

   rule                                                               card 7      card 31     outcome
1  by class                                                           A           A           tied
2  when class is not casual: by hours, missing last                   32.50       32.50       tied
3  when class is A: first if skills has crane                         yes         yes         tied
4  when class is A and skills has crane: by registered, missing last  2003-08-25  2015-03-16  decides

         part 4           whole key
card 7   503.020.030.825  K-501.001-502.003.250-001-503.020.030.825-000-000-201.209.205.208.201.132.214.211.221.001-501.007
card 31  503.020.150.316  K-501.001-502.003.250-001-503.020.150.316-000-000-209.197.214.216.197.132.207.211.219.197.208.215.207.205.001-501.031
