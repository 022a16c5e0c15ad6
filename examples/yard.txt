# A yard with one crusher and two sieves. What won't pass the top sieve goes around again.
feed     rubble
junction grizzly crusher top-sieve fine-sieve
product  road-base sand
waste    spoil

belt infeed   from rubble     to grizzly    takes 20s  scale S1
belt dirt     from grizzly    to spoil      takes 15s
belt lumps    from grizzly    to crusher    takes 25s  scale S2
belt crushed  from crusher    to top-sieve  takes 42s  scale S3
belt oversize from top-sieve  to crusher    takes 55s  scale S4 within 3%
belt through  from top-sieve  to fine-sieve takes 12s
belt coarse   from fine-sieve to road-base  takes 30s  scale S5 within 1%
belt fines    from fine-sieve to sand       takes 35s  scale S6 within 1%

shift early 06:00
shift late  14:00
shift night 22:00
