# With 256-byte pages, Bob's reports split the page that Ann's are on.
ann begin
ann put r10 Pothole on Elm Street
ann put r50 Broken light at the depot
bob begin
bob put r20 Flooded underpass
bob put r30 Fallen tree on Mill Lane
bob put r40 Blocked drain by the school
bob put r60 Loose railing on the pier
ann abort
bob commit
