car,seats,mats,axle
A1,cloth,black,
A2,leather,black,
A3,cloth,grey,
A4,cloth,black,
A5,,red,
A6,,,sport
A7,,blue,plain
