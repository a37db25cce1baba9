      0  hear vocal live
   1000  click 1
  25000  click 2
  49000  click 3
  73000  click 4
  97000  play pass 1 from 480000
  97000  hear vocal played back
 133000  capture vocal to take 0
 145000  hear vocal live
 241000  hear vocal played back
 265000  close take 0, with 132000 samples written
 289000  play pass 2 from 480000
 325000  capture vocal to take 1
 337000  hear vocal live
 433000  hear vocal played back
 457000  close take 1, with 132000 samples written
 481000  play pass 3 from 480000
 517000  capture vocal to take 2
 529000  hear vocal live
 560123  close take 2, with 43123 samples written
 560123  stop

pass 1: take 0 on vocal, from 516000 to 648000, punched from 528000 to 624000
pass 2: take 1 on vocal, from 516000 to 648000, punched from 528000 to 624000
pass 3: take 2 on vocal, from 516000 to 559123, punched from 528000 to 559123
