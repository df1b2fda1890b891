Dropping tv in 2027-02 saves money from 2027-10 on.

Also ends  Because it needs
sports     tv or stream
replays    sports-pack

Agreement       For           Outcome      Months left    Owed
tv-contract     tv            exit fee               9   72.00
fiber-contract  internet      goes on               15       -
tablet          internet, tv  gift repaid           15  125.00
Exit charges                                            197.00

Each month from 2027-02            Old bill  New bill
internet                              60.00     60.00
tv                                    25.00         -
ana                                   40.00     40.00
ben                                   40.00     40.00
cleo                                  25.00     25.00
sports                                10.00         -
replays                                0.00         -
movies                                 free     12.00
backup                                 free      free
all-in (cleo, internet, tv)          -35.00         -
two-lines (ana, ben)                 -16.00    -16.00
fiber-and-mobile (cleo, internet)         -    -10.00
Total                                149.00    151.00

Each month from 2027-05            Old bill  New bill
internet                              60.00     60.00
tv                                    65.00         -
ana                                   40.00     40.00
ben                                   40.00     40.00
cleo                                  25.00     25.00
sports                                10.00         -
replays                                0.00         -
movies                                 free     12.00
backup                                 free      free
all-in (cleo, internet, tv)          -35.00         -
two-lines (ana, ben)                 -16.00    -16.00
fiber-and-mobile (cleo, internet)         -    -10.00
Total                                189.00    151.00

Month    Old bill  New bill  Exit charges  Total saved
2027-02    149.00    151.00        197.00      -199.00
2027-03    149.00    151.00          0.00      -201.00
2027-04    149.00    151.00          0.00      -203.00
2027-05    189.00    151.00          0.00      -165.00
2027-06    189.00    151.00          0.00      -127.00
2027-07    189.00    151.00          0.00       -89.00
2027-08    189.00    151.00          0.00       -51.00
2027-09    189.00    151.00          0.00       -13.00
2027-10    189.00    151.00          0.00        25.00
2027-11    189.00    151.00          0.00        63.00
