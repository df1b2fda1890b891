These changes in 2027-02 save money from 2027-08 on.

Service  Old plan  New plan  Setup fee
tv       tv        tv-lite       20.00

Also ends  Because it needs
sports     tv or stream
replays    sports-pack

Agreement       For           Outcome      Months left    Owed
tv-contract     tv            goes on                9       -
fiber-contract  internet      goes on               15       -
tablet          internet, tv  gift repaid           15  125.00
Exit charges                                            125.00

Each month from 2027-02      Old bill  New bill
internet                        60.00     60.00
tv                              25.00     15.00
ana                             40.00     40.00
ben                             40.00     40.00
cleo                            25.00     25.00
sports                          10.00         -
replays                          0.00         -
movies                           free     12.00
backup                           free      free
all-in (cleo, internet, tv)    -35.00    -35.00
two-lines (ana, ben)           -16.00    -16.00
Total                          149.00    141.00

Each month from 2027-05      Old bill  New bill
internet                        60.00     60.00
tv                              65.00     30.00
ana                             40.00     40.00
ben                             40.00     40.00
cleo                            25.00     25.00
sports                          10.00         -
replays                          0.00         -
movies                           free     12.00
backup                           free      free
all-in (cleo, internet, tv)    -35.00    -35.00
two-lines (ana, ben)           -16.00    -16.00
Total                          189.00    156.00

Month    Old bill  New bill  Exit charges  Setup fees  Total saved
2027-02    149.00    141.00        125.00       20.00      -137.00
2027-03    149.00    141.00          0.00        0.00      -129.00
2027-04    149.00    141.00          0.00        0.00      -121.00
2027-05    189.00    156.00          0.00        0.00       -88.00
2027-06    189.00    156.00          0.00        0.00       -55.00
2027-07    189.00    156.00          0.00        0.00       -22.00
2027-08    189.00    156.00          0.00        0.00        11.00
2027-09    189.00    156.00          0.00        0.00        44.00
2027-10    189.00    156.00          0.00        0.00        77.00
2027-11    189.00    156.00          0.00        0.00       110.00
