# A balloon loop at a mine. The passing loop has a mistake: its last curve has the wrong radius.
yard Spinifex Ridge loadout
clearance 0.6
end-margin 5
car        length 10.9 width 3.3 bogies 7
locomotive length 22.6 width 3.1 bogies 14.2

siding Balloon at 0 0 heading 0 locomotives 3
  straight 60
  switch P1 facing right radius 300 angle 8
  straight 600
  switch P2 trailing right radius 300 angle 8
  straight 80
  switch B facing left radius 300 angle 30
  straight 1039.23
  curve left radius 300 angle 210
  straight adjustable
  join B

siding Passing from P1 locomotives 2
  curve left radius 300 angle 8
  straight adjustable
  curve left radius 150 angle 8
  join P2

train Ore on Balloon locomotives 3 cars 240
