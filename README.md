# hedge
Decides when to launch backup attempts for late replies, accepts one winner, cancels the rest and keeps the extra attempts within a chosen share of traffic.
