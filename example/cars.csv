car,harness,seats
A101,standard,cloth
A102,standard,leather
A103,standard,cloth
A104,standard,
A105,towbar,cloth
