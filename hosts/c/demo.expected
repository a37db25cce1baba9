      0  hear vocal live
   1000  click 1
  25000  click 2
  49000  click 3
  73000  click 4
  97000  play pass 1 from 480000
  97000  hear vocal played back
 145000  hear vocal live
 145000  capture vocal to take 0
 241000  close take 0, with 96000 samples written
 241000  hear vocal played back
 289000  play pass 2 from 480000
 337000  hear vocal live
 337000  capture vocal to take 1
 433000  close take 1, with 96000 samples written
 433000  hear vocal played back
 481000  play pass 3 from 480000
 529000  hear vocal live
 529000  capture vocal to take 2
 560123  close take 2, with 31123 samples written
 560123  stop

pass 1: take 0 on vocal, from 528000 to 624000
pass 2: take 1 on vocal, from 528000 to 624000
pass 3: take 2 on vocal, from 528000 to 559123
