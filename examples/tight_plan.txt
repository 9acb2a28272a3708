Planned    target   latency  holdoff  batch  vectors  interrupts/s
q0       1,000 us  1,000 us   931 us    255        1         1,267
q1          50 us     50 us    31 us     56        3       137,905
q2       1,000 us  1,000 us   931 us    256        1         2,243
q3       1,000 us  1,000 us   931 us    256        1         4,587
q4       1,000 us      6 us     2 us      1        1         1,000
q5         200 us      6 us     2 us      1        1         1,000
q6       1,000 us  1,000 us   931 us    256        1         2,243
q7          50 us     50 us    41 us     16        1        25,992
q8       1,000 us  1,000 us   931 us    256        1         4,587
q9         200 us    200 us   135 us    240        3        32,131
q10         50 us     50 us    31 us     56        1        47,755
q11         50 us     50 us    41 us     16        1        25,992
q12        200 us    200 us   135 us    240        3        32,131
q13         20 us      6 us     2 us      1        1         1,000
q14      1,000 us  1,000 us   931 us    255        1         1,267
q15        100 us      6 us     2 us      1        1         1,000
q16        100 us      6 us     2 us      1        1         1,000
q17      1,000 us  1,000 us   931 us    256        1         4,587
q18        200 us    200 us   133 us    248        1        11,118
q19      1,000 us  1,000 us   931 us    256        1         4,587
q20         50 us     50 us    31 us     56        1        47,755
q21         20 us     20 us    12 us     12        1       101,390
q22         50 us      6 us     2 us      1        1         1,000
q23         50 us     50 us    31 us     56        1        47,755
q24        200 us    200 us   153 us    168        1         8,283
q25        200 us    200 us   153 us    168        1         8,283
q26        200 us    200 us   135 us    240        3        32,131
q27        100 us    100 us    66 us    116        3        65,753
q28      1,000 us  1,000 us   931 us    256        3        12,586
q29      1,000 us  1,000 us   931 us    256        1         4,587
q30        100 us    100 us    86 us     36        1        12,694
q31        100 us      6 us     2 us      1        1         1,000
q33      1,000 us  1,000 us   931 us    256        1         2,243
q35         50 us      6 us     2 us      1        1         1,000
q38        200 us      6 us     2 us      1        1         1,000
q42        100 us      6 us     2 us      1        1         1,000
q44         20 us      6 us     2 us      1        1         1,000
q46        200 us      6 us     2 us      1        1         1,000
q50        100 us      6 us     2 us      1        1         1,000
q51         20 us      6 us     2 us      1        1         1,000
q52      1,000 us      6 us     2 us      1        1         1,000
q55      1,000 us  1,000 us   931 us    256        1         2,243

Unmet    target  best  best alone  why
q32       50 us  none       14 us  needs 137,905 interrupts/s
q34    1,000 us  none       14 us  needs 12,586 interrupts/s
q36      100 us  none       14 us  needs 65,753 interrupts/s
q37       20 us  none        6 us  needs 101,390 interrupts/s
q39       20 us  none        8 us  needs 140,000 interrupts/s
q40       20 us  none        6 us  needs 101,390 interrupts/s
q41       50 us  none        8 us  needs 47,755 interrupts/s
q43      200 us  none        8 us  needs 11,118 interrupts/s
q45    1,000 us  none       14 us  needs 12,586 interrupts/s
q47      100 us  none       14 us  needs 65,753 interrupts/s
q48      100 us  none       14 us  needs 65,753 interrupts/s
q49       50 us  none       14 us  needs 137,905 interrupts/s
q53       20 us  none       14 us  needs 405,000 interrupts/s
q54      200 us  none        6 us  needs 6,266 interrupts/s
q56       50 us  none        6 us  needs 35,340 interrupts/s
q57      100 us  none        6 us  needs 1,000 interrupts/s
q58      100 us  none        6 us  needs 16,918 interrupts/s
q59      200 us  none        6 us  needs 6,266 interrupts/s
q60      200 us  none        8 us  needs 11,118 interrupts/s
q61      200 us  none       14 us  needs 32,131 interrupts/s
q62    1,000 us  none       14 us  needs 12,586 interrupts/s
q63    1,000 us  none        6 us  needs 1,000 interrupts/s

Queues: 42 planned, 22 unmet
Vectors: 54 of 128 reserved, 74 left
Interrupts/s: 699,095 of 700,000 reserved, 905 left
