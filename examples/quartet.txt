# Four arms, one of which stalls.
arm heron  travel 900  near 300..400  pose 200
arm wren   travel 900  near 0..50     pose 600
arm kite   travel 900  near 500..560  pose 100
arm owl    travel 900  near 100..140  pose 700
collide heron 100..150 with wren 0..99
collide kite 450..600 with owl 500..650
simulate kite stalling after 10
