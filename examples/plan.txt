Planned    target   latency  holdoff  batch  vectors  interrupts/s
web         50 us     50 us    31 us     56        1        45,969
storage    200 us    200 us   135 us    240        3        32,131
backup   1,000 us  1,000 us   931 us    256        1         2,243
control    500 us      6 us     2 us      1        1           100

Unmet    target   best  best alone  why
trading   10 us  20 us       14 us  needs 312,500 interrupts/s
sensor     5 us   6 us        6 us  no setting is that fast

Queues: 4 planned, 2 unmet
Vectors: 6 of 8 reserved, 2 left
Interrupts/s: 80,443 of 200,000 reserved, 119,557 left
