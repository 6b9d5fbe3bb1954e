yard Crossing loop                          # the title, which may be left out
clearance 0.5                               # air between a parked and a passing vehicle
end-margin 3                                # stop this far short of where the rails end
car length 11 width 3.3 bogies 7            # length over couplers, and bogie centers
locomotive length 22 width 3.1 bogies 14

track Main at 0 0 heading 0
  straight 50
  switch W facing left radius 200 angle 10
  straight 400
  switch E trailing left radius 200 angle 10
  straight 50

siding Loop from W locomotives 2
  curve right radius 200 angle 10
  straight adjustable
  curve right radius 200 angle 10
  join E

train Ore on Loop locomotives 2 cars 31
