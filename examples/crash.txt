# Run this after key-moved.txt. Cy deletes a report, and Di's take the room that it had.
cy begin
cy delete r40
cy put r70 Graffiti
di begin
di put r35 Burst water main outside the library
di put r45 Traffic signal stuck on red at the station
di commit
# Cy's uncommitted changes reach the page file before the crash.
flush
crash
