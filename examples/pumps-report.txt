154 records up to 2027-01-04, on 55 parts.
`partlife check` has 3 notes on the records, including 3 inferred removals.

== battery ==

What became of them
                 lives  failed  in use  precaution  working  unexplained  hours unknown
  Acme              33      21       7           5        0            0              0
  Volta             22      13       7           0        0            2              0
  all new parts     55      34      14           5        0            2              0

Hours of use, with 95% ranges
                 10% fail by           half fail by            longest seen
  Acme           1,275 (322 to 1,370)  3,423 (1,793 to 4,259)         6,845
  Volta          923 (433 to 1,177)    2,587 (1,177 to 3,044)         3,589
  all new parts  1,078 (322 to 1,291)  3,044 (1,891 to 3,758)         6,845

The same, if every unexplained removal was really a failure
                 10% fail by           half fail by
  Volta          923 (433 to 1,177)    2,587 (1,177 to 3,044)
  all new parts  1,078 (322 to 1,291)  3,044 (1,793 to 3,589)

Still working after this many hours
                 1,000  2,000  3,000  4,000  5,000  6,000
  Acme             97%    66%    62%    41%    25%    19%
  Volta            86%    63%    33%     0%     0%     0%
  all new parts    92%    64%    52%    31%    19%    14%

Each supplier against the others, at the same ages
         failures  expected      p  verdict
  Acme         21      26.0  0.030  lasts longer
  Volta        13       8.0  0.030  fails sooner

When to replace, so that about 10% fail in use
  Acme   at 1,275 hours
  Volta  at 923 hours

Due for replacement
  part  slot             hours  limit
  A106  PUMP-02 battery  6,607  1,275
  V134  PUMP-08 battery  3,039    923
  A116  PUMP-05 battery  3,087  1,275
  V104  PUMP-01 battery  2,623    923
  V141  PUMP-10 battery  2,024    923
  A144  PUMP-11 battery  2,306  1,275
  V108  PUMP-03 battery  1,152    923
  V154  PUMP-14 battery  1,112    923
  V120  PUMP-06 battery  1,104    923

Devices that keep wearing them out, and so shorten the lives above
  device   failures  in hours  usual in those hours
  PUMP-07        11    12,754                   2.4
