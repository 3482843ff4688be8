expect Plan(4, 8, 1).rounds == 3
expect Plan(4, 8.000001, 1).rounds == 4
expect Plan(4, 14, 0.01).rounds == 11

// There's always one round, even if the readings are close enough already.
expect Plan(4, 0, 1).rounds == 1

// A gap of three millionths may only shrink to two, since the middle is rounded.
expect Plan(4, 0.000003, 0.000001).rounds == 2

expect Plan(4, widest_span, 0.000001).rounds == 61
