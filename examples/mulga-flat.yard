# Three roads between two ladders, with two spurs on the other side of the main line.
yard Mulga Flat ore sidings
clearance 0.6
end-margin 5
car        length 10.9 width 3.3 bogies 7
locomotive length 22.6 width 3.1 bogies 14.2

track Main at 0 0 heading 0
  straight 30
  switch W1 facing left radius 190 angle 1:8
  straight 270
  switch L1 trailing right radius 190 angle 1:8
  straight 90
  switch C1 facing right radius 190 angle 1:8
  straight 300
  switch E1 trailing left radius 190 angle 1:8
  straight 30

# The outer road carries both ladders. Straights of 24.716 m put the roads 6 m apart.
siding Road-3 from W1 locomotives 2
  straight 24.716
  switch W2 facing right radius 190 angle 1:8
  straight 24.716
  switch W3 facing right radius 190 angle 1:8
  straight 24.716
  curve right radius 190 angle 1:8
  straight adjustable
  curve right radius 190 angle 1:8
  straight 24.716
  switch E3 trailing right radius 190 angle 1:8
  straight 24.716
  switch E2 trailing right radius 190 angle 1:8
  straight 24.716
  join E1

siding Road-2 from W3 locomotives 2
  straight adjustable
  join E3

siding Road-1 from W2 locomotives 2
  straight adjustable
  join E2

siding Fuel from L1 locomotives 1
  straight 70
  curve right radius 190 angle 1:8
  straight 110
  buffer

siding Repair from C1 locomotives 0
  curve right radius 150 angle 25
  straight 60
  curve left radius 150 angle 25
  curve left radius 150 angle 1:8
  straight 70
  buffer

train Empties on Road-1 locomotives 2 cars 45
train Loaded  on Road-3 locomotives 2 cars 40
train Defects on Repair locomotives 0 cars 12 at 60
