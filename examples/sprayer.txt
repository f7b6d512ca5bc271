RAM 0x20000000..0x20000400, overwritten 0x20000118..0x2000015c
Found 5 tasks (1 lost), 1 timer, 2 queues, 4 messages.
At tick 48210, nav@200000a8 was running.

Tasks
  task                record       priority  likely state  evidence                 pending
  nav@200000a8        whole        7         running       kernel+links+home+state  no inbox
  gps@200000e0        whole        5         ready         kernel+links+home        no inbox
  task@20000118       lost         ?         sleeping      links                    ?
  spray@20000150      partly lost  4         ready         links+home+state         3 in nozzle@20000048
  telemetry@20000188  whole        3         waiting       links+home+state         0 in radio@20000078

Task lists
  kernel.ready: 3, complete
    nav@200000a8
    gps@200000e0
    spray@20000150 [next repaired] [prev repaired]
  kernel.sleeping: 1, complete
    task@20000118 [next repaired] [prev repaired]
  kernel.suspended: empty
  nozzle@20000048.waiters: empty
  radio@20000078.waiters: 1, complete
    telemetry@20000188

Pending messages
  nozzle@20000048.messages: 3, complete, capacity 4
    message@200001f0: code 2, value 149, from nav@200000a8, sent 31 ticks ago
    message@20000218: code 2, value 162, from nav@200000a8, sent 18 ticks ago
    message@20000240: code 2, value 178, from nav@200000a8, sent 2 ticks ago
  radio@20000078.messages: empty, capacity 8

Timers
  kernel.timers: 1, complete
    heartbeat@200001c0: due in 40 ticks, period 100, posts to radio@20000078

Not placed on any list
  none

Repaired links
  task@20000118.next -> kernel.sleeping, supported by kernel.sleeping.prev at 0x2000001c
  task@20000118.prev -> kernel.sleeping, supported by kernel.sleeping.next at 0x20000018
  spray@20000150.next -> kernel.ready, supported by kernel.ready.prev at 0x2000000c
  spray@20000150.prev -> gps@200000e0, supported by gps@200000e0.next at 0x200000e4

Contradictions
  nav@200000a8 overflowed its stack: its stack pointer 0x200003a8 is below its limit 0x200003c0
  gps@200000e0.state is sleeping, but it's on kernel.ready
