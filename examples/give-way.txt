# Run this with --wait. Bob wants a key that Ann holds, and then Ann wants one of Bob's.
ann begin
ann put r10 Broken lamp on the corner of Mill Lane
ann put r50 Fallen tree across the cycle path
bob begin
bob put r20 Flooded underpass by the station
bob put r30 Loose paving outside the library
bob put r10 Lamp mended
bob commit
ann put r30 Paving relaid
ann commit
